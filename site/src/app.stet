import icons { Icon }
import widgets/toasts { ToastList }
import widgets/tooltips { Tooltips }
import ./views/commands { Commands }
import ./views/group_dialog { GroupDialog }
import ./views/workbench { Workbench }

view Page() {
  <div class="app" on.keydown={commands.press(event)}>
    <header class="top">
      <h1><Icon name={icons.sprout}/>"Parts Drawing Callouts"</h1>
      <Commands/>
    </header>
    <main><Workbench/></main>
    <GroupDialog/>
    <ToastList/>
    <Tooltips/>
  </div>
}
