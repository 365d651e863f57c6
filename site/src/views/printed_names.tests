// The editions' names on paper.
import test_tabs { BrowserTab, css, open_tab }

with test_tabs

// The width in pixels between the margins that style.css gives.
table Paper | width: Int {
  a4        | 612
  letter    | 634
}

fn print_on(tab: BrowserTab, paper: Paper) {
  tab.resize(paper.width, 900)
  tab.set_printing(true)
}

// A line of large type is 16 points, or 21.3 pixels, and 27.3 with its leading.
fn are_single_lines(tab: BrowserTab, selector: Str) -> Bool {
  tab.bounding_boxes(css(".paper {selector}")).all(box => 25.0 < box.height < 28.0)
}

test "in large type the sample's names are whole, each over its own stop" {
  tab = open_tab("/")
  tab.click("Large type")
  print_on(tab, each(Paper.a4, Paper.letter))
  expect tab.texts(css(".paper .stretches :is(dt, .stop)")) == [
    "Hardback", "page 99", "Paperback", "page 117", "Large print", "page 176", "Audiobook",
    "3:13:35",
  ]
  expect are_single_lines(tab, ".stretches dt")
}

test "two longer names are whole too, there and in next time, and stay on the page" {
  tab = open_tab("/")
  tab.click("Large type")
  tab.click("Editions")
  tab.click("Add a printed edition")
  tab.type("Name of edition 5", "Anniversary hardback")
  tab.click("Add an audiobook")
  tab.type("Name of edition 6", "Unabridged audiobook")
  print_on(tab, each(Paper.a4, Paper.letter))
  expect are_single_lines(tab, ".stretches dt") and tab.count(css(".paper .stretches dt")) == 6
  expect tab.bounding_boxes(css(".paper .next-stops dt")).all(box => box.height < 28.0)
  expect not tab.overflows_horizontally(css("html, .paper, .paper dl"))
}
