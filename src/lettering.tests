// That the words in a diagram and an outline are whole, and clear of each other.
import random
import test_tabs { BrowserTab, css }
import server/scenarios { TestClient }
import ../share/countries { Country }
import ../share/names { name_key }
import ../share/products { Product }
import ./blends
import ./helpers/accounts { signed_in }
import ./helpers/factories { long_names, one_blend }
import ./helpers/records { add_farm, add_lot, blending, of_blend, of_lot }
import ./helpers/screens { check_apart, check_cards, is_within, laptop, open_at, phone }
import ./main { play }

with scenarios, test_tabs

// Each row of the outline has all of its label in sight, and its weight beside that.
fn check_outline(tab: BrowserTab) {
  rows = tab.bounding_boxes(css("[role=treeitem]"))
  (labels, weights) =
    (tab.bounding_boxes(css(".tree-label")), tab.bounding_boxes(css(".tree-detail")))
  for at, row in rows {
    expect is_within(labels[at], row) and is_within(weights[at], row)
  }

  check_apart(labels + weights)
  expect labels.all(label => label.width >= 60.0)
  expect not tab.overflows_horizontally(css("html, [role=tree], .tree-label, .tree-detail"))
}

// Where a line ends, a word may have been broken.
fn without_spaces(texts: [Text]) -> List<Text> { texts.map(text => text.replace(" ", "")) }

test "a name in capitals is clear of its weight" {
  set_time_limit(2m)
  play(() => {
    tab = open_at(one_blend(long_names, 12_500_000).urs, "/batches/1", laptop)
    expect tab.texts(css(".supply .weight")) == List.filled(5, Text("12’500’000 g"))
    check_cards(tab)
  })
}

test "the widest name, region and weight are all inside their card" {
  set_time_limit(2m)
  play(() => {
    wide = "W".repeat(60)
    tab = open_at(one_blend([copy wide], 1_000_000_000, region: wide).urs, "/batches/1", laptop)
    check_cards(tab)
    expect without_spaces(tab.texts(css(".supply text")))
      == without_spaces([copy wide, "1’000’000’000 g", "{wide}, Peru", "100%"])
  })
}

test "farms whose names begin alike have their whole names, in the diagram and a phone's outline" {
  set_time_limit(2m)
  play(() => {
    it = one_blend(long_names, 12_500_000)
    if each(true, false) {
      tab = open_at(it.urs, "/batches/1", laptop)
      expect tab.texts(css(".supply .lead")) == long_names
      expect tab.texts(css(".supply .minor")).count(text => text == "San Martín, Peru") == 5
    } else {
      tab = open_at(it.urs, "/batches/1", phone)
      expect tab.texts(css("[role=treeitem]"))[1..]
        == long_names.map(name => Text("{name}, San Martín, Peru 12’500’000 g"))
      check_outline(tab)
    }
  })
}

// ## Any name, region and weight

// Narrow, wide, tall, joined and unseen characters, and digits, which a font may set in two widths.
const alphabets: List<Text> = [
  "Cooperativa Agraria ",
  "WM@Œ ",
  "W",
  "il.' ",
  "1",
  "可可农场",
  "مزرعة الكاكاو ",
  "🌱👩‍🌾🇵🇪",
  "\u{fdfd}\u{2e3b}\u{1c4}",
  "Ễ\u{301}\u{302}\u{323}\u{324}",
  "ab\n\t\u{a0}\u{2003}\u{200b}\u{ad}\u{202e}",
]

// Up to 60 characters, and half of the time all 60. It begins with `number`, so no two are alike.
fn drawn_name(edit rng: random.Rng, number: Int) -> Text {
  letters = (rng.choice(alphabets) else never).chars.list()
  var name = number.zero_pad(2)
  for _ in 0..min(58, rng.below(116)) { name.push_char(rng.choice(letters) else never) }
  name
}

// Records thirty farms, and blends a lot from each. They come to nearly 1,000 tonnes, and that
// goes into each other product in turn. Returns each farm's name and place.
fn add_drawn_farms(staff: TestClient, seed: Int) -> List<(Text, Text)> {
  var rng = random.new(seed), farms = List<(Text, Text)>(), recipe = List<blends.Ingredient>()
  for number in 0..30 {
    (name, region) = (drawn_name(edit rng, number), drawn_name(edit rng, number))
    country = rng.choice(Country.all) else never
    grams = if number == 0 { 700_000_000 } else { 10.pow(rng.below(8)) }
    recipe.push(
      of_lot(add_lot(staff, add_farm(staff, name, country, region), "L-{number}", grams), grams)
    )
    farms.push((name, "{region}, {country.label}"))
  }

  var number = staff.send(blending(recipe))
  for product in Product.all[1..] {
    number =
      staff.send(blending([of_blend(number, recipe.sum(it => Int(it.grams)))], product: product))
  }

  farms
}

test "no text touches other text or leaves its card, for any name, region and weight" {
  set_time_limit(2m)
  seed = each(0..4)
  play(() => {
    staff = signed_in("admin")
    _ = add_drawn_farms(staff, seed)
    for (number, size) in [(1, laptop), (6, laptop), (6, phone)] {
      check_cards(open_at(staff, "/blends/{number}", size))
    }
  })
}

// Keeps just the letters of each text. The outline spells out a character that has no shape, as in
// "<U+200B>", and the diagram draws nothing for it.
fn inked(texts: [Text]) -> List<Text> {
  texts.map(text => {
    unspelled = text.split_text("<U+").list().map(part => part.cut('>').1 else part)
    name_key(unspelled.join("")).replace(" ", "")
  })
}

test "the diagram and the outline have any farm's whole name and region, at any depth" {
  set_time_limit(3m)
  (seed, number) = each((0, 1), (1, 5), (2, 25))
  play(() => {
    staff = signed_in("admin")
    farms = add_drawn_farms(staff, seed)
    grams = staff.send(Server.blends.one(1)).blend.grams
    for earlier in 6..number { _ = staff.send(blending([of_blend(earlier, grams)])) }

    // This is as wide as a phone, and so tall that every row of the outline is drawn.
    tab = open_at(staff, "/blends/{number}", (phone.0, 16_000))
    tab.click("Diagram")
    expect inked(tab.texts(css(".supply .lead"))).sorted() == inked(farms.map(it => it.0))
    places = inked(tab.texts(css(".supply .minor")))
    expect inked(farms.map(it => it.1)).all(place => places.has(place))

    tab.click("Outline")
    expect inked(tab.texts(css(".tree-label"))[number..]).sorted()
      == inked(farms.map(it => Text("{it.0}, {it.1}")))
    check_outline(tab)
  })
}
