// What the page tests share: ways to give the page a guide, to work it, and to read it back.
import json
import test_tabs { BrowserTab, css, open_tab }

import ./rules/guide { Guide }

pub const sample_bookmarks: List<Text> = ["5", "10", "14", "19", "24"]
const sample_chapters = 24.0

// The width in pixels between the margins that style.css gives.
pub table PaperSize | width: Int {
  a4                | 612
  letter            | 634
}

// The page hears of it as it would of a save in another tab.
pub fn store_guide(tab: BrowserTab, guide: Guide) {
  tab.store(:unsent, "guide", json.encode(guide))
}

pub fn open_with(guide: Guide, browser: Str = "tab") -> BrowserTab {
  tab = open_tab("/", browser: browser)
  store_guide(tab, guide)
  tab
}

pub fn open_file(tab: BrowserTab, name: Str, text: Str) {
  tab.add_file(name, "application/json", text.bytes)
  tab.type(css("input[type=file]"), name)
}

// Downloads one tab's guide and chooses it in the other, which then asks whether to open it.
pub fn offer_download(tab: BrowserTab, other: BrowserTab) {
  tab.click("Download")
  download = tab.downloads().last() else panic("nothing was downloaded")
  open_file(other, "guide.json", download.text())
}

// Takes the guide to another browser by Download and Open, and returns that browser's tab.
pub fn open_elsewhere(tab: BrowserTab) -> BrowserTab {
  other = open_tab("/", browser: "home")
  offer_download(tab, other)
  other.click("Open it")
  other
}

// Takes hold of one of the sample's ribbons and pulls it to a chapter's end, without letting go.
pub fn pull_ribbon(tab: BrowserTab, number: Int, chapter: F64) {
  tab.hover("Bookmark for meeting {number}")
  tab.pointer_down()
  point_after(tab, chapter)
}

pub fn drag_ribbon(tab: BrowserTab, number: Int, chapter: F64) {
  pull_ribbon(tab, number, chapter)
  tab.pointer_up()
}

// Moves the pointer to the end of one of the sample's chapters. 14.5 is halfway through the 15th.
pub fn point_after(tab: BrowserTab, chapter: F64) {
  book = css("#book")
  tab.point_at(book, tab.bounding_box(book).width * chapter / sample_chapters, 70.0)
}

pub fn print_on(tab: BrowserTab, paper: PaperSize) {
  tab.resize(paper.width, 900)
  tab.set_printing(true)
}

// Reads part of the handout or the slips that are in the preview.
pub fn on_sheet(tab: BrowserTab, selector: Str) -> List<Text> {
  tab.texts(css(".preview .sheet {selector}"))
}

pub fn whole_sheet(tab: BrowserTab) -> Text { on_sheet(tab, "").join("") }

pub fn names(tab: BrowserTab) -> List<Text> { on_sheet(tab, ".portrait b") }

pub fn stops(tab: BrowserTab) -> List<Text> { on_sheet(tab, ".stop") }

pub fn next_stops(tab: BrowserTab) -> List<Text> { on_sheet(tab, ".next-stops dd") }

pub fn questions(tab: BrowserTab) -> List<Text> { on_sheet(tab, ".questions span") }

pub fn bookmarks(tab: BrowserTab) -> List<Text> {
  List.filled_by(tab.count(css(".ribbon")), meeting => {
    tab.attribute(css("#ribbon-{meeting}"), "aria-valuenow") else ""
  })
}

pub fn amounts(tab: BrowserTab) -> List<Text> { tab.texts(css(".band .amount")) }

// The number in each line above the ribbons, such as "Jan 14 · 3 questions".
pub fn question_counts(tab: BrowserTab) -> List<Int?> {
  tab.texts(css(".band small")).map(line => line.cut_text("· ").1?.cut(' ').0.to_int())
}

// The numbers of the ribbons that look held.
pub fn held(tab: BrowserTab) -> List<Text> { tab.texts(css(".ribbon.held:has(.clasp)")) }
