import icons { Icon }
import widgets/toasts { ToastList }
import widgets/tooltips { Tooltips }
import ./views/group_dialog { GroupDialog }
import ./views/workbench { Workbench }

view Page() {
  <div class="app">
    <header class="top">
      <h1><Icon name={icons.sprout}/>"Parts Drawing Callouts"</h1>
    </header>
    <main><Workbench/></main>
    <GroupDialog/>
    <ToastList/>
    <Tooltips/>
  </div>
}
