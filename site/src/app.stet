import icons { Icon }
import widgets/tabs
import widgets/toasts { ToastList }
import widgets/tooltips { Tooltips }
import ./state/work
import ./views/catalog_page { CatalogPage }
import ./views/commands { Commands }
import ./views/comparison { Comparison }
import ./views/group_dialog { GroupDialog }
import ./views/list_alert { ListAlert }
import ./views/replace_question
import ./views/unshown_dialog { UnshownDialog }
import ./views/workbench { Workbench }

// No command replaces the job until the author has been asked, and has chosen to go ahead.
claim before work.replace_job(_) { replace_question.ask returned true }
claim never uses work.revise except [work.apply, work.use_list, work.replace_job]

table Screen | title: Str {
  drawing    | "Drawing"
  parts_list | "Parts list"
  catalog    | "Catalog page"
}

var shown = Screen.drawing

view Page() {
  <div class="app" on.keydown={commands.press(event)}>
    <header class="top">
      <h1><Icon name={icons.sprout}/>"Parts Drawing Callouts"</h1>
      <tabs.Tabs
        id="screens"
        class="screens"
        aria-label="Screens"
        items={Screen.all}
        selected={@shown}
        on.select={@shown = value}
      >
        view label(screen) { {screen.title} }
      </tabs.Tabs>
      <Commands/>
    </header>
    <ListAlert/>
    <main>
      <tabs.Panel id="screens" class="screen" key={@shown}>
        match @shown {
          :drawing => <Workbench/>
          :parts_list => <Comparison/>
          :catalog => <CatalogPage/>
        }
      </tabs.Panel>
    </main>
    <GroupDialog/>
    <UnshownDialog/>
    <ToastList/>
    <Tooltips/>
  </div>
}
