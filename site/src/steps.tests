// Things that a person does or reads, which the page's tests share.
import test_tabs { BrowserTab, css }

pub const toolbar = 0
pub const lid = 16
pub const far_wheel = 41
pub const near_wheel = 42

pub fn click_piece(tab: BrowserTab, id: Int) { tab.click(css("#piece-{id}")) }

pub fn assign(tab: BrowserTab, number: Str) {
  tab.type("Part number", number)
  tab.click("Assign")
}

pub fn selected(tab: BrowserTab) -> Int { tab.count(css(".piece[aria-pressed=true]")) }
pub fn lit_callouts(tab: BrowserTab) -> List<Text> { tab.texts(css(".balloon.lit")) }
pub fn tally(tab: BrowserTab) -> Text { tab.texts(css(".tally")).join("") }
