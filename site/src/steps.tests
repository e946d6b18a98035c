// Things that a person does or reads, which the page's tests share.
import json
import test_tabs { BrowserTab, css, open_blank_tab, role }
import ./job { Job }
import ./rules/assembly
import ./rules/figure { Figure }
import ./sample

pub const toolbar = 0
pub const hopper = 15
pub const lid = 16
pub const sprocket = 17
pub const seal = 19
pub const brush = 20
pub const knob = 23
pub const shim = 24
pub const blade = 25
pub const axle_bolt = 28
pub const rivet = 29
pub const tire = 31
pub const rim = 32
pub const far_wheel = 41
pub const near_wheel = 42
pub const cleaner_wheel = 46

// What the page saves for this job.
pub fn job_text(figure: Figure, parts_csv: Str = sample.parts_csv) -> Text {
  job.to_json(Job { figure, parts_csv })
}

pub fn open_figure(figure: Figure, parts_csv: Str = sample.parts_csv) -> BrowserTab {
  tab = open_blank_tab()
  tab.store(:local, "job", job_text(figure, parts_csv: parts_csv))
  tab.visit("/")
  tab
}

// A tab that's busy or asleep hears late of what another has saved.
pub fn save_elsewhere(
  tab: BrowserTab,
  figure: Figure,
  parts_csv: Str = sample.parts_csv,
  is_heard: Bool = false,
) {
  tab.store(:local, "job", job_text(figure, parts_csv: parts_csv), is_heard: is_heard)
}

pub fn saved_text(tab: BrowserTab) -> Text { tab.stored(:local, "job") else "" }

pub fn saved_figure(tab: BrowserTab) -> Figure { json.decode<Job>(saved_text(tab)).figure }

pub fn click_piece(tab: BrowserTab, id: Int) { tab.click(css("#piece-{id}")) }

pub fn assign(tab: BrowserTab, number: Str) {
  tab.type("Part number", number)
  tab.click("Assign")
}

pub fn set_callout(tab: BrowserTab, callout: Str) {
  tab.type("Callout", callout)
  tab.click("Set callout")
}

// What the panel says of the selection's callout, such as "38" or "120, typed".
pub fn callout(tab: BrowserTab) -> Text {
  tab.value("Callout") + if tab.is_visible("Typed") { ", typed" } else { "" }
}

// What's said of a refusal in the open dialog, and in the selection's panel.
pub fn dialog_alert(tab: BrowserTab) -> Text { tab.texts(css("dialog [role=alert]")).join("\n") }
pub fn panel_alert(tab: BrowserTab) -> Text { tab.texts(css(".inspector [role=alert]")).join("\n") }

pub fn toasts(tab: BrowserTab) -> List<Text> {
  tab.texts(css(".toast")).map(text => text.strip_suffix(" ×") else panic("it can't be dismissed"))
}

pub fn selected(tab: BrowserTab) -> Int { tab.count(css(".piece[aria-pressed=true]")) }
pub fn lit_callouts(tab: BrowserTab) -> List<Text> { tab.texts(css(".balloon.lit")) }
pub fn tally(tab: BrowserTab) -> Text { tab.texts(css(".tally")).join("") }

// Selects by the keyboard, which the simulated browser can do without Chromium.
pub fn select(tab: BrowserTab, ids: [Int]) {
  for i, id in ids {
    tab.press_in(css("#piece-{id}"), if i == 0 { "enter" } else { "shift+enter" })
  }
}

// Selects a group that's around the selection.
pub fn click_breadcrumb(tab: BrowserTab, group: Str) {
  tab.click(css(".breadcrumbs button", text: group))
}

pub fn select_group(tab: BrowserTab, member: Int, group: Str) {
  select(tab, [member])
  click_breadcrumb(tab, group)
}

pub fn repeat_selection(tab: BrowserTab, times: Str) {
  tab.click("Repeat")
  tab.type("How many times", times)
  tab.click("Save the group")
}

pub fn make_kit(tab: BrowserTab, number: Str) {
  tab.click("Kit")
  save_kit(tab, number)
}

// Finishes a group's form that's open, and is set to a kit.
pub fn save_kit(tab: BrowserTab, number: Str) {
  tab.type("Kit's part number", number)
  tab.click("Save the group")
}

pub fn move_to(tab: BrowserTab, group: Str) {
  tab.click("Move to")
  tab.click(role(:menuitem, group))
}

pub fn fill_unshown(tab: BrowserTab, count: Str, number: Str, group: Str) {
  tab.click("Add a part not shown")
  tab.type(css("#unshown-number"), number)
  tab.type("Count in one copy of its group", count)
  tab.type("Group", group)
}

pub fn add_unshown(tab: BrowserTab, count: Str, number: Str, group: Str) {
  fill_unshown(tab, count, number, group)
  tab.click("Save the part")
}

// The saved job's unshown pieces, such as "3 SD-446".
pub fn unshown_in(tab: BrowserTab) -> List<Text> {
  assembly.unshown_pieces(saved_figure(tab).nodes)
    .map(piece => "{piece.unshown_count else 0} {piece.number else ""}")
}

pub fn working(tab: BrowserTab) -> Text { tab.texts(css(".working")).join("") }
pub fn remarks(tab: BrowserTab) -> Text { tab.texts(css(".facts .remarks")).join("") }

pub fn open_list_form(tab: BrowserTab) {
  tab.click("Parts list")
  tab.click("Edit or replace the list")
}

pub fn use_list(tab: BrowserTab, text: Str) {
  open_list_form(tab)
  tab.type("Parts list text", text)
  tab.click("Use this list")
}

// Downloads the catalog, and comes back to the drawing.
pub fn download(tab: BrowserTab) -> Text {
  tab.click("Catalog page")
  tab.click("Download CSV")
  tab.click(role(:tab, "Drawing"))
  tab.downloads().last()?.text() else ""
}

// Renumbers clockwise, and comes back to the drawing.
pub fn renumber(tab: BrowserTab) {
  tab.click("Catalog page")
  tab.click("Renumber clockwise")
  tab.click(role(:tab, "Drawing"))
}

// The first row of a table that mentions the part.
pub fn row(tab: BrowserTab, part: Str) -> Text { tab.texts(css("tbody tr", showing: part))[0] }

// Answers the question that comes before the job is replaced.
pub fn go_ahead(tab: BrowserTab) { tab.click("Replace the job") }

pub fn choose_command(tab: BrowserTab, command: Str) {
  tab.click("More")
  tab.click(command)
}

pub fn start_over(tab: BrowserTab, command: Str) {
  choose_command(tab, command)
  go_ahead(tab)
}

// Gives the page a file to open as a job.
pub fn choose_file(tab: BrowserTab, contents: [u8]) {
  tab.add_file("job.json", "application/json", contents)
  tab.type(css(".top input[type=file]"), "job.json")
}

pub type KeptIn = browser | file

// Opens a job that an earlier version of the page saved.
pub fn reopen(tab: BrowserTab, saved: Str, kept_in: KeptIn) {
  match kept_in {
    :browser => {
      tab.store(:local, "job", saved)
      tab.reload()
    }
    :file => {
      choose_file(tab, saved.bytes)
      go_ahead(tab)
    }
  }
}
