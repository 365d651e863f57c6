// The editions' names on paper.
import random
import test_tabs { BrowserTab, css, open_tab }

import ../helpers { PaperSize, print_on, store_guide }
import ../rules/guide { Cover, Guide }

with test_tabs

// A line of large type is 16 points, or 21.3 pixels, and 27.3 with its leading.
fn are_single_lines(tab: BrowserTab, selector: Str) -> Bool {
  tab.bounding_boxes(css(".print-copy {selector}")).all(box => 25.0 < box.height < 28.0)
}

test "in large type the sample's names are whole, each over its own stop" {
  tab = open_tab("/")
  tab.click("Large type")
  print_on(tab, each(PaperSize.a4, PaperSize.letter))
  expect tab.texts(css(".print-copy .stretches :is(dt, .stop)")) == [
    "Hardback", "page 99", "Paperback", "page 117", "Large print", "page 176", "Audiobook",
    "3:13:35",
  ]
  expect are_single_lines(tab, ".stretches dt")
}

test "two longer names are whole too, there and in next time, and stay on the page" {
  tab = open_tab("/")
  tab.click("Large type")
  tab.click("Editions")
  tab.click("Add a printed edition")
  tab.type("Name of edition 5", "Anniversary hardback")
  tab.click("Add an audiobook")
  tab.type("Name of edition 6", "Unabridged audiobook")
  print_on(tab, each(PaperSize.a4, PaperSize.letter))
  expect are_single_lines(tab, ".stretches dt") and tab.count(css(".print-copy .stretches dt")) == 6
  expect tab.bounding_boxes(css(".print-copy .next-stops dt")).all(box => box.height < 28.0)
  expect not tab.overflows_horizontally(css("html, .print-copy, .print-copy dl"))
}

const edition_names: List<Text> = [
  "CD",
  "Hardback",
  "Large print",
  "Mass-market",
  "Unabridged audiobook",
  "Sesquicentennial",
  "The library’s own rebound copy of the first illustrated edition",
  "Llanfairpwllgwyngyllgogerychwyrndrobwllllantysiliogogogoch",
]

fn guide_with_editions(count: Int) -> Guide {
  var guide = Guide(Cover {}, 2, 2), rng = random.new(count)
  for index in 0..count {
    guide.add_edition(edition_names[rng.below(edition_names.size)], :audio)
    for chapter in 1..=3 { guide.set_start(index, chapter, chapter * 36000) }
  }

  guide
}

fn expect_names_apart(tab: BrowserTab, list: Str, stop: Str, type_size: F64) {
  line = tab.bounding_box(css(".print-copy {list}"))
  names = tab.bounding_boxes(css(".print-copy {list} dt"))
  stops = tab.bounding_boxes(css(".print-copy {list} {stop}"))
  for index, name in names {
    // No word is broken in a name that's on one line, or need be in one that has the whole width.
    expect name.height < 1.5 * type_size or name.width > line.width - 1.0
    expect (stops[index].x - name.x).abs() < 1.0 and stops[index].height < 2.0 * type_size
    expect (stops[index].y - (name.y + name.height)).abs() < 1.0
    if names.get(index + 1) is some(next) and next.y == name.y {
      expect next.x - (name.x + name.width) > 0.8 * type_size
    }
  }
}

test "with any number of editions, the names stand apart, and only one that fills a line is broken" {
  set_time_limit(5m)
  (is_large, type_size) = each((true, 21.3), (false, 14.0))
  tab = open_tab("/")
  if is_large { tab.click("Large type") }
  for count in [1, 2, 3, 4, 5, 6, 7, 9, 12, 30] {
    store_guide(tab, guide_with_editions(count))
    for paper in PaperSize.all {
      print_on(tab, paper)
      expect tab.count(css(".print-copy .stretches dt")) == count
      expect_names_apart(tab, ".stretches", ".stop", type_size)
      expect_names_apart(tab, ".next-stops", "dd", type_size)
      expect not tab.overflows_horizontally(css("html, .print-copy dl, .print-copy dt"))
    }
  }
}
