// Opens screens, and reads back what the tests of several features look at.
import test_tabs { BoundingBox, BrowserTab, css }
import server/scenarios { TestClient }

pub const laptop = (1280, 800)
pub const phone = (390, 800)

// Opens a screen in a window that already has this width and height, since some open by it.
pub fn open_at(person: TestClient, address: Str, size: (Int, Int)) -> BrowserTab {
  tab = person.open_tab("/account")
  tab.resize(size.0, size.1)
  tab.visit(address)
  tab
}

// ## Where things are drawn

// `inner` may stick out by `slack` pixels.
pub fn is_within(inner: BoundingBox, outer: BoundingBox, slack: F64 = 0.0) -> Bool {
  outer.x - slack <= inner.x
    and inner.x + inner.width <= outer.x + outer.width + slack
    and outer.y - slack <= inner.y
    and inner.y + inner.height <= outer.y + outer.height + slack
}

pub fn check_apart(boxes: [BoundingBox]) {
  for at, box in boxes {
    expect boxes[..at].filter(other => other.overlaps(box)) == []
  }
}

// No card covers another, and each line of text is inside one, clear of every other line.
pub fn check_cards(tab: BrowserTab) {
  cards = tab.bounding_boxes(css("svg[role=img] rect"))
  lines = tab.bounding_boxes(css("svg[role=img] :is(text, tspan):not(:has(tspan))"))
  expect lines.filter(line => not cards.any(card => is_within(line, card))) == []
  check_apart(cards)
  check_apart(lines)
}

// ## A statement

pub const all_of_2026 = "/statement?first=2026-01-01&last=2026-12-31"

pub fn show_period(tab: BrowserTab, first: Str, last: Str) {
  tab.type("First day", first)
  tab.type("Last day", last)
  tab.click("Show")
}

pub fn suppliers(tab: BrowserTab) -> Text { tab.texts(css("#suppliers td")).join("|") }

// ## A farm's own page

// Returns who made each choice, without its time.
pub fn choosers(tab: BrowserTab) -> List<Text> {
  tab.texts(css("#history small")).map(line => Text(line.cut_text(" · ").0))
}
