// That the words in a diagram and an outline are whole, and clear of each other.
import test_tabs { BoundingBox, BrowserTab, css }
import server/scenarios
import ./diagram { laptop, phone }
import ./factory { long_names, one_blend }
import ./main { play }

with scenarios, test_tabs

pub fn is_within(inner: BoundingBox, outer: BoundingBox) -> Bool {
  outer.x <= inner.x
    and inner.x + inner.width <= outer.x + outer.width
    and outer.y <= inner.y
    and inner.y + inner.height <= outer.y + outer.height
}

fn check_apart(boxes: [BoundingBox]) {
  for at, box in boxes {
    expect boxes[..at].filter(other => other.overlaps(box)) == []
  }
}

// No card covers another, and each line of text is inside one, clear of every other line.
pub fn check_cards(tab: BrowserTab) {
  cards = tab.bounding_boxes(css("svg[role=img] rect"))
  lines = tab.bounding_boxes(css("svg[role=img] :is(text, tspan):not(:has(tspan))"))
  expect lines.filter(line => not cards.any(card => is_within(line, card))) == []
  check_apart(cards)
  check_apart(lines)
}

// Where a line ends, a word may have been broken.
pub fn without_spaces(texts: [Text]) -> List<Text> { texts.map(text => text.replace(" ", "")) }

test "a name in capitals is clear of its weight" {
  set_time_limit(2m)
  play(() => {
    tab = one_blend(long_names, 12_500_000).open(laptop)
    expect tab.texts(css(".supply .weight")) == List.filled(5, Text("12’500’000 g"))
    check_cards(tab)
  })
}

test "the widest name, region and weight are all inside their card" {
  set_time_limit(2m)
  play(() => {
    wide = "W".repeat(60)
    tab = one_blend([copy wide], 1_000_000_000, region: wide).open(laptop)
    check_cards(tab)
    expect without_spaces(tab.texts(css(".supply text")))
      == without_spaces([copy wide, "1’000’000’000 g", "{wide}, Peru", "100%"])
  })
}
