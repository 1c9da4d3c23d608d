import test_tabs { BoundingBox, BrowserTab, css }
import server/scenarios { TestClient }
import ../share/products { Product }
import ./helpers/accounts { signed_in }
import ./helpers/factories { empty_factory, small_factory }
import ./helpers/records {
  add_farm, add_line_of_blends, add_lot, add_rework_line, blending, of_blend, of_lot,
}
import ./helpers/screens { is_within, laptop, open_at, phone }
import ./main { play }
import ./releases

with scenarios, test_tabs

// Blend 25 is as deep as a blend can be.
fn deep_line() -> TestClient {
  staff = signed_in("admin")
  lot = add_lot(staff, add_farm(staff, "Finca Luz", :peru), "LUZ-1", 1_000)
  _ = add_line_of_blends(staff, lot, 1_000, count: 25)
  staff
}

// Blend 1 has a hundred farms, one above another.
fn hundred_farms() -> TestClient {
  staff = signed_in("admin")
  lots = List.filled_by(100, n => add_lot(staff, add_farm(staff, "Farm {n}", :peru), "L-{n}", 10))
  _ = staff.send(blending(lots.map(id => of_lot(id, 10))))
  staff
}

// `farms` farms give 50,000 g each to a bean blend, and all of it goes into each of `later` in
// turn. Returns the last blend's number.
fn add_stages(staff: TestClient, farms: Int, later: [Product]) -> Int {
  recipe = List.filled_by(farms, n => {
    of_lot(add_lot(staff, add_farm(staff, "Farm {n + 1}", :peru), "L-{n + 1}", 50_000), 50_000)
  })

  var number = staff.send(blending(recipe))
  for product in later {
    number = staff.send(blending([of_blend(number, farms * 50_000)], product: product))
  }

  number
}

fn is_in_frame(tab: BrowserTab, box: BoundingBox) -> Bool {
  is_within(box, tab.bounding_box(css(".diagram")), slack: 1.0)
}

fn shows_batch(tab: BrowserTab) -> Bool { is_in_frame(tab, tab.bounding_box(css(".batch rect"))) }

// How many of the farms' cards are wholly in the frame.
fn farms_in_frame(tab: BrowserTab) -> Int {
  tab.bounding_boxes(css(".supply rect")).count(box => is_in_frame(tab, box))
}

// At full size, the smallest text is 11.5 pixels and a blend's card is 150 wide. The card is what's
// measured, since a line's height depends on the machine's fonts.
fn is_readable(tab: BrowserTab) -> Bool {
  149.0 <= tab.bounding_box(css(".batch rect")).width <= 170.0
}

fn smallest_text(tab: BrowserTab) -> F64 {
  11.5 * tab.bounding_box(css(".batch rect")).width / 150.0
}

fn is_whole_across(tab: BrowserTab) -> Bool {
  frame = tab.bounding_box(css(".diagram"))
  tab.bounding_boxes(css(".diagram rect"))
    .all(card => frame.x <= card.x and card.x + card.width <= frame.x + frame.width)
}

// Whether the card of the farm that gave `weight` is in the frame, with its name and that weight.
fn shows_farm(tab: BrowserTab, name: Str, weight: Str) -> Bool {
  at = tab.texts(css(".supply .weight")).find(weight) else return false
  tab.texts(css(".supply .lead"))[at] == name
    and [".supply rect", ".supply .lead", ".supply .weight"].all(
      part => is_in_frame(tab, tab.bounding_boxes(css(part))[at])
    )
}

test "the deepest diagram opens readable at its batch, and can be followed to its farm" {
  set_time_limit(3m)
  size = each(laptop, phone)
  play(() => {
    tab = open_at(deep_line(), "/blends/25", size)
    expect is_readable(tab) and shows_batch(tab) and farms_in_frame(tab) == 0
    expect not tab.overflows_horizontally(css("html"))

    tab.focus(css(".zoomable-frame"))
    for _ in 0..200 { tab.press("arrowleft") }
    expect is_readable(tab) and not shows_batch(tab) and farms_in_frame(tab) == 1
  })
}

test "so does one with 30% rework, which can be dragged, and is printed whole" {
  set_time_limit(3m)
  size = each(laptop, phone)
  play(() => {
    staff = signed_in("admin")
    add_rework_line(staff, add_farm(staff, "Finca Luz", :peru), 20, 150_000)
    tab = open_at(staff, "/blends/20", size)
    expect is_readable(tab) and shows_batch(tab)

    before = tab.bounding_box(css(".batch rect")).x
    tab.point_at(css(".diagram"), 50.0, 20.0)
    tab.pointer_down()
    tab.point_at(css(".diagram"), 250.0, 20.0)
    tab.pointer_up()
    expect tab.bounding_box(css(".batch rect")).x > before + 150.0

    tab.set_printing(true)
    expect tab.count(css(".paper-outline p"), showing: "Finca Luz") == 12
  })
}

test "so does a tall one, beside the first of its farms" {
  set_time_limit(3m)
  play(() => {
    tab = open_at(hundred_farms(), "/blends/1", laptop)
    expect is_readable(tab) and shows_batch(tab)
    expect tab.bounding_box(css(".batch .minor")).y < 780.0
    expect shows_farm(tab, "Farm 0", "10 g")
  })
}

test "a buyer's batch opens beside its own farm, however much of it is rework" {
  set_time_limit(3m)
  (number, rework, fresh) =
    each((25, 25_000, "475’000 g"), (15, 150_000, "350’000 g"), (25, 450_000, "50’000 g"))
  play(() => {
    it = empty_factory()
    add_rework_line(it.staff, it.luz, number, rework)
    it.staff.send(Server.releases.release(number, it.aare))
    tab = open_at(it.urs, "/batches/{number}", laptop)
    expect is_readable(tab) and shows_batch(tab) and shows_farm(tab, "Finca Luz", fresh)
  })
}

test "a light farm is beside the batch too, when the rest is a tall blend" {
  set_time_limit(3m)
  play(() => {
    staff = hundred_farms()
    lot = add_lot(staff, add_farm(staff, "Ama Farm", :ghana), "AMA-1", 7)
    _ = staff.send(blending([of_blend(1, 1_000), of_lot(lot, 7)]))
    tab = open_at(staff, "/blends/2", laptop)
    expect is_readable(tab) and shows_batch(tab) and shows_farm(tab, "Ama Farm", "7 g")
  })
}

test "a small one is shown whole, and a phone still opens on its outline" {
  set_time_limit(3m)
  play(() => {
    staff = small_factory().staff
    tab = open_at(staff, "/blends/2", laptop)
    expect is_readable(tab) and shows_batch(tab) and farms_in_frame(tab) == 5

    on_phone = open_at(staff, "/blends/2", phone)
    expect on_phone.count(css(".diagram")) == 0
    on_phone.click("Diagram")
    expect is_readable(on_phone) and shows_batch(on_phone)
  })
}

test "beans, nibs, mass and couverture open with no card cut at either side" {
  set_time_limit(3m)
  play(() => {
    staff = signed_in("admin")
    number = add_stages(staff, 12, [:nibs, :mass, :dark])
    tab = open_at(staff, "/blends/{number}", laptop)
    expect is_whole_across(tab) and is_readable(tab)
    expect shows_batch(tab) and shows_farm(tab, "Farm 1", "50’000 g")
  })
}

test "so does any batch of up to four stages, whether it's low, barely fits or is tall" {
  set_time_limit(3m)
  farms = each(1, 8, 9, 100)
  play(() => {
    staff = signed_in("admin")
    for number in 1..=add_stages(staff, farms, [:nibs, :mass, :dark]) {
      tab = open_at(staff, "/blends/{number}", laptop)
      expect is_whole_across(tab) and smallest_text(tab) >= 11.0 and shows_batch(tab)
      tab.close()
    }
  })
}

test "a phone opens the fifth blend of a line on its outline, and the sixth on its diagram" {
  set_time_limit(3m)
  play(() => {
    it = empty_factory()
    _ = add_line_of_blends(it.staff, add_lot(it.staff, it.luz, "LUZ-1", 1_000), 1_000, count: 6)
    for (number, shown) in [(5, "Outline"), (6, "Diagram")] {
      it.staff.send(Server.releases.release(number, it.aare))
      tab = open_at(it.urs, "/batches/{number}", phone)
      expect tab.texts(css("[role=tab][aria-selected=true]")) == [shown]
    }
  })
}
