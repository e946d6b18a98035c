import icons { Icon }
import widgets/tooltips { Tooltips }
import ./views/board { Board }
import ./views/inspector { Inspector }

view Page() {
  <div class="app">
    <header class="top">
      <h1><Icon name={icons.sprout}/>"Parts Drawing Callouts"</h1>
    </header>
    <main class="bench">
      <Board/>
      <aside><Inspector/></aside>
    </main>
    <Tooltips/>
  </div>
}
