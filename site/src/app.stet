import icons { Icon }
import widgets/toasts { ToastList }
import widgets/tooltips { Tooltips }
import ./views/board { Board }
import ./views/group_dialog { GroupDialog }
import ./views/inspector { Inspector }

view Page() {
  <div class="app">
    <header class="top">
      <h1><Icon name={icons.sprout}/>"Parts Drawing Callouts"</h1>
    </header>
    <main class="bench">
      <Board/>
      <aside><Inspector/></aside>
    </main>
    <GroupDialog/>
    <ToastList/>
    <Tooltips/>
  </div>
}
