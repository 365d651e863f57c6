// How the page tests read the handout that's in the preview.
import test_tabs { BrowserTab, css }

pub fn on_sheet(tab: BrowserTab, selector: Str) -> List<Text> {
  tab.texts(css(".preview .sheet {selector}"))
}

pub fn whole_sheet(tab: BrowserTab) -> Text { on_sheet(tab, "").join("") }

pub fn names(tab: BrowserTab) -> List<Text> { on_sheet(tab, ".portrait b") }

pub fn stops(tab: BrowserTab) -> List<Text> { on_sheet(tab, ".stop") }

pub fn questions(tab: BrowserTab) -> List<Text> { on_sheet(tab, ".questions span") }

pub fn bookmarks(tab: BrowserTab) -> List<Text> {
  List.filled_by(tab.count(css(".ribbon")), meeting => {
    tab.attribute(css("#ribbon-{meeting}"), "aria-valuenow") else ""
  })
}

pub fn amounts(tab: BrowserTab) -> List<Text> { tab.texts(css(".band .amount")) }

// The numbers of the ribbons that look held.
pub fn held(tab: BrowserTab) -> List<Text> { tab.texts(css(".ribbon.held:has(.clasp)")) }

pub fn next_stops(tab: BrowserTab) -> List<Text> { on_sheet(tab, ".next-stops dd") }
