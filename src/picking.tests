// What Enter takes, once something has been typed to find a lot, a blend or a farm.
import random
import test_tabs { BrowserTab, becomes_true, css, wait }
import text_search
import server/scenarios { TestClient }
import ./blends
import ./helpers/accounts { signed_in }
import ./helpers/records { add_farm, add_lot, blending, of_blend, of_lot }
import ./main { play }

with scenarios, test_tabs

const picker = "Add a lot or a blend"

fn listed(tab: BrowserTab) -> List<Text> { tab.texts(css("[role=option] strong")) }

fn recipe(tab: BrowserTab) -> List<Text> { tab.texts(css(".line strong")) }

fn enter(tab: BrowserTab, field: Str, typed: Str) {
  tab.type(field, typed)
  tab.press("enter")
}

// Returns a member of staff, and the id of LUZ-1, which was recorded after LUZ-10.
fn two_lots() -> (TestClient, Text) {
  staff = signed_in("admin")
  luz = add_farm(staff, "Finca Luz", :peru)
  _ = add_lot(staff, luz, "LUZ-10", 1_000)
  luz_1 = add_lot(staff, luz, "LUZ-1", 1_000)
  (staff, luz_1)
}

test "a whole label comes first, and Enter adds it" {
  play(() => {
    tab = two_lots().0.open_tab("/blends/new")
    tab.type(picker, "LUZ-")
    expect listed(tab) == ["LUZ-10", "LUZ-1"]
    tab.type(picker, each("LUZ-1", "luz-1"))
    expect listed(tab) == ["LUZ-1", "LUZ-10"]
    tab.press("enter")
    expect recipe(tab) == ["LUZ-1"]
  })
}

test "two labels that differ by an accent are each taken as they're typed" {
  play(() => {
    staff = signed_in("admin")
    luz = add_farm(staff, "Finca Luz", :peru)
    for label in ["JUNÍN-1", "JUNIN-1"] { _ = add_lot(staff, luz, label, 1_000) }
    tab = staff.open_tab("/blends/new")
    tab.type(picker, "junin-1")
    expect listed(tab) == ["JUNIN-1", "JUNÍN-1"]
    tab.press("enter")
    enter(tab, picker, "junín-1")
    expect recipe(tab) == ["JUNIN-1", "JUNÍN-1"]
  })
}

test "Enter on a label that's in the recipe adds nothing, and doesn't record the blend" {
  play(() => {
    tab = two_lots().0.open_tab("/blends/new")
    tab.type("Name", "Grand cru")
    enter(tab, picker, "LUZ-1")
    tab.click("Use all of LUZ-1")
    enter(tab, picker, "LUZ-1")
    expect tab.address() == "/blends/new" and recipe(tab) == ["LUZ-1"]
    expect tab.is_visible("LUZ-1 is already in the recipe.")

    tab.click(css("[role=option]", showing: "LUZ-10"))
    expect recipe(tab) == ["LUZ-1", "LUZ-10"]
    expect not tab.is_visible("LUZ-1 is already in the recipe.")

    // This time the list is empty, and has been closed.
    tab.click("Use all of LUZ-10")
    tab.type(picker, "LUZ-10")
    tab.press("escape")
    tab.press("enter")
    expect tab.address() == "/blends/new" and tab.is_visible("LUZ-10 is already in the recipe.")
  })
}

test "Enter on a label that's used up adds nothing, and the others can still be chosen" {
  play(() => {
    (staff, luz_1) = two_lots()
    _ = staff.send(blending([of_lot(luz_1, 1_000)]))
    tab = staff.open_tab("/blends/new")
    enter(tab, picker, "LUZ-1")
    expect recipe(tab) == [] and tab.is_visible("None of LUZ-1 is left.")

    if each(true, false) {
      tab.click(css("[role=option]", showing: "LUZ-10"))
    } else {
      tab.press("arrowdown")
      tab.press("enter")
    }

    expect recipe(tab) == ["LUZ-10"]
  })
}

test "Enter doesn't fall to another lot when a colleague has just used up the one that's typed" {
  play(() => {
    (staff, luz_1) = two_lots()
    tab = staff.open_tab("/blends/new")
    tab.type(picker, "LUZ-1")
    _ = staff.send(blending([of_lot(luz_1, 1_000)]))
    expect becomes_true(10s, () => tab.is_visible("None of LUZ-1 is left."))
    tab.press("enter")
    expect recipe(tab) == []
  })
}

test "a farm's whole name stands for its own lots, unless it's also a lot's label" {
  play(() => {
    staff = signed_in("admin")
    cooperative = add_farm(staff, "Cooperativa El Sol", :peru)
    el_sol = add_farm(staff, "El Sol", :peru)
    _ = add_lot(staff, cooperative, "COO-1", 9)
    tab = staff.open_tab("/blends/new")
    enter(tab, picker, "El Sol")
    expect recipe(tab) == [] and tab.is_visible("None of El Sol's cocoa is left.")

    for label in ["SOL-1", "SOL-2"] { _ = add_lot(staff, el_sol, label, 9) }
    expect becomes_true(10s, () => listed(tab) == ["SOL-1", "SOL-2", "COO-1"])
    enter(tab, picker, "el sol")
    expect recipe(tab) == ["SOL-1"]

    _ = add_lot(staff, cooperative, "El Sol", 9)
    tab.type(picker, "El Sol")
    expect becomes_true(10s, () => listed(tab) == ["El Sol", "SOL-2", "COO-1"])
    for _ in 0..2 { enter(tab, picker, "El Sol") }
    expect recipe(tab) == ["SOL-1", "El Sol"]
  })
}

test "a farm's whole name comes first in a lot's form, whether it's new or edited" {
  play(() => {
    staff = signed_in("admin")
    _ = add_lot(staff, add_farm(staff, "Cooperativa El Sol", :peru, "Cusco"), "COO-1", 1_000)
    _ = add_farm(staff, "El Sol", :peru, "Piura")
    tab = staff.open_tab("/lots")
    is_new = each(true, false)
    if is_new {
      tab.click("Record a lot")
    } else {
      tab.click("Manage COO-1")
      tab.click("Edit")
    }

    tab.type("From farm", "Sol")
    expect tab.texts(css("[role=option]")) == ["Cooperativa El Sol (Cusco)", "El Sol (Piura)"]
    enter(tab, "From farm", "El Sol")
    expect tab.value("From farm") == "El Sol (Piura)"

    tab.type("Lot label", "SOL-1")
    tab.type("Weight in grams", "500")
    tab.click(if is_new { "Record lot" } else { "Save" })
    expect tab.texts(css("tbody td"))[..2] == ["SOL-1", "El Sol (Piura)"]
  })
}

// ## Enter in a blend's search, when the form could be sent

const no_match = "Nothing in stock matches."

data HalfBlend { staff: TestClient, luz: Text, tab: BrowserTab }

// Grand cru has all of LUZ-1 in its recipe, and LUZ-2 is still to come.
fn half_a_blend() -> HalfBlend {
  staff = signed_in("admin")
  luz = add_farm(staff, "Finca Luz", :peru)
  for (label, grams) in [("LUZ-1", 60_000), ("LUZ-2", 40_000)] {
    _ = add_lot(staff, luz, label, grams)
  }

  tab = staff.open_tab("/blends/new")
  tab.type("Name", "Grand cru")
  enter(tab, picker, "LUZ-1")
  tab.click("Use all of LUZ-1")
  HalfBlend { staff, luz, tab }
}

// Each blend's number and weight.
fn HalfBlend.recorded(self) -> List<(Text, Int)> {
  @staff.send(Server.blends.list()).map(blend => (blend.code, Int(blend.grams)))
}

fn HalfBlend.check_untouched(self, typed: Str) {
  expect @recorded() == []
  expect @staff.send(Server.blends.stocks()).first_where(it => it.code == "LUZ-1")?.left == 60_000
  expect @tab.value("Name") == "Grand cru" and @tab.value(picker) == typed
  expect recipe(@tab) == ["LUZ-1"] and @tab.value("Grams of LUZ-1") == "60000"
}

test "Enter on a mistyped label records nothing, and it can be corrected" {
  play(() => {
    it = half_a_blend()
    enter(it.tab, picker, "LZU-2")
    it.tab.press("enter")
    it.check_untouched("LZU-2")
    expect it.tab.is_visible(no_match)

    enter(it.tab, picker, "LUZ-2")
    it.tab.click("Use all of LUZ-2")
    it.tab.click("Record blend")
    expect it.recorded() == [("B-0001", 100_000)]
  })
}

test "after Escape, Enter says again that nothing matches" {
  play(() => {
    it = half_a_blend()
    it.tab.type(picker, "LZU-2")
    it.tab.press("escape")
    expect not it.tab.is_visible(no_match)
    it.tab.press("enter")
    it.check_untouched("LZU-2")
    expect it.tab.is_visible(no_match)
  })
}

test "after Escape, Enter opens the list again, and a second Enter adds from it" {
  play(() => {
    it = half_a_blend()
    it.tab.type(picker, "LUZ-2")
    it.tab.press("escape")
    expect listed(it.tab) == []
    it.tab.press("enter")
    it.check_untouched("LUZ-2")
    expect listed(it.tab) == ["LUZ-2"]

    it.tab.press("enter")
    expect recipe(it.tab) == ["LUZ-1", "LUZ-2"] and it.recorded() == []
  })
}

test "Enter adds and records nothing while the search is empty, or holds two spaces" {
  play(() => {
    it = half_a_blend()
    for _ in 0..3 {
      it.tab.press_in(picker, "enter")
      it.check_untouched("")
      expect listed(it.tab) == []
    }

    it.tab.type(picker, "  ")
    if each(true, false) { it.tab.press("escape") }
    for _ in 0..3 { it.tab.press("enter") }
    it.check_untouched("  ")
  })
}

test "Enter on a label that isn't recorded yet leaves the list open for it" {
  play(() => {
    it = half_a_blend()
    enter(it.tab, picker, "LUZ-3")
    it.check_untouched("LUZ-3")

    _ = add_lot(it.staff, it.luz, "LUZ-3", 1_000)
    expect becomes_true(5s, () => listed(it.tab) == ["LUZ-3"])

    // Stet drops a click on what a colleague's change put there less than 0.7 seconds ago.
    wait(1s)
    it.tab.click(css("[role=option]", showing: "LUZ-3"))
    expect recipe(it.tab) == ["LUZ-1", "LUZ-3"]
  })
}

test "Enter adds a lot by part of its label, and in another field records the blend" {
  play(() => {
    it = half_a_blend()
    enter(it.tab, picker, "UZ-2")
    expect recipe(it.tab) == ["LUZ-1", "LUZ-2"]
    it.tab.type("Grams of LUZ-2", "40000")
    it.tab.press_in(each("Grams of LUZ-2", "Name"), "enter")
    expect it.recorded() == [("B-0001", 100_000)]
  })
}

test "with all the stock in the recipe, only a search that's typed is said to match nothing" {
  play(() => {
    it = half_a_blend()
    enter(it.tab, picker, "LUZ-2")
    for label in ["LUZ-1", "LUZ-2"] { it.tab.type("Grams of {label}", "400") }
    it.tab.click(picker)
    it.tab.press("enter")
    expect listed(it.tab) == [] and not it.tab.is_visible(no_match)
    expect recipe(it.tab) == ["LUZ-1", "LUZ-2"] and it.recorded() == []

    enter(it.tab, picker, "LUZ")
    expect it.tab.is_visible(no_match)
    expect recipe(it.tab) == ["LUZ-1", "LUZ-2"] and it.recorded() == []
  })
}

// What the search may hold. With the list open, Enter adds LUZ-2 unless there's a `reason`.
table Search | text: Str   | reason: Str? {
  empty      | ""          | none
  one_space  | " "         | none
  two_spaces | "  "        | no_match
  mistyped   | "LZU-2"     | no_match
  label      | "LUZ-2"     | none
  part       | "UZ-2"      | none
  farm       | "Finca Luz" | none
  in_recipe  | "LUZ-1"     | "LUZ-1 is already in the recipe."
}

// What happens between the typing and Enter, and whether the list is then open.
table Detour      | is_open: Bool {
  straight_on     | true
  escape          | false
  down_and_escape | false
  away_and_back   | false
  away_and_click  | true
}

fn Detour.make(self, tab: BrowserTab) {
  match self {
    :straight_on => {}
    :escape => tab.press("escape")
    :down_and_escape => for key in ["down", "escape"] { tab.press(key) }
    :away_and_back => for field in ["Name", picker] { tab.focus(field) }
    :away_and_click => for field in ["Name", picker] { tab.click(field) }
  }
}

// Shift is easily still down after a label in capitals.
type Press = plain | held | with_shift

fn Press.make(self, tab: BrowserTab) {
  match self {
    :plain => tab.press("enter")
    :with_shift => tab.press("shift+enter")
    :held => {
      tab.key_down("enter")
      tab.key_repeat("enter")
      tab.key_up("enter")
    }
  }
}

test "Enter in the search only adds from an open list, or opens it, whatever came before" {
  set_time_limit(3m)
  (search, press) = (each(Search.all), each(Press.all))
  play(() => {
    it = half_a_blend()
    _ = add_lot(it.staff, it.luz, "LUZ-20", 1_000)
    it.tab.type(picker, "LUZ-20")
    expect becomes_true(5s, () => listed(it.tab) == ["LUZ-20"])

    for detour in Detour.all {
      // Typing "" in an empty field wouldn't open the list.
      for text in ["x", search.text] { it.tab.type(picker, text) }
      detour.make(it.tab)
      press.make(it.tab)
      expect it.recorded() == []
      if search.reason is some(reason) {
        expect it.tab.is_visible(reason)
      } else if detour.is_open and press is not :with_shift {
        expect recipe(it.tab) == ["LUZ-1", "LUZ-2"] and it.tab.value(picker) == ""
        it.tab.click("Remove LUZ-2")
        continue
      } else if detour.is_open or search is not :empty {
        expect listed(it.tab) == ["LUZ-2", "LUZ-20"]
        expect it.tab.texts(css("[role=option][aria-selected=true] strong")) == ["LUZ-2"]
      } else {
        expect listed(it.tab) == []
      }

      it.check_untouched(search.text)
    }

    // So the form could have been sent all along, and no number has been used.
    it.tab.press("escape")
    it.tab.click("Record blend")
    expect it.recorded() == [("B-0001", 60_000)]
  })
}

// ## Any stock, in any order
// Each of these names is inside another, and a lot may be labeled with a farm's name. A scene takes
// some seconds, so the stock is drawn from a few seeds.

table Label  | text: Str {
  one        | "LUZ-1"
  ten        | "LUZ-10"
  prefixed   | "OLD LUZ-1"
  like_farm  | "El Sol"
  like_blend | "B-0001 rest"
}

table Grower  | called: Str          | region: Str {
  cooperative | "Cooperativa El Sol" | "Piura"
  piura       | "El Sol"             | "Piura"
  cusco       | "El Sol"             | "Cusco"
  like_lot    | "LUZ-10"             | "Junin"
}

fn Grower.shown(self) -> Text { "{@called} ({@region})" }

type Standing = free | in_recipe | used_up

type Typing = as_written | small_letters | spaced

fn Typing.of(self, name: Str) -> Text {
  match self {
    :as_written => name
    :small_letters => name.lower_ascii()
    :spaced => " {name.replace(" ", "  ")} "
  }
}

// A lot or a blend as staff know it. `farm` has its farm's name, with and without the region.
data Known { code: Text, name: Text, farm: List<Text>, standing: Standing }

fn any_of<T: Copy>(edit rng: random.Rng, choices: [T]) -> T { rng.choice(choices) else never }

// Records some lots, and B-0001 after them. Returns those, and a form that has its recipe.
fn stocked(seed: Int) -> (List<Known>, BrowserTab) {
  var rng = random.new(seed)
  staff = signed_in("admin")
  farm_ids = Grower.all.map(it => add_farm(staff, it.called, :peru, it.region))
  spent = add_lot(staff, add_farm(staff, "Other", :ghana), "X", 9)
  _ = staff.send(blending([of_lot(spent, 9)]))
  var known = List<Known>(), using = List<blends.Ingredient>()
  for label in rng.sample(Label.all, 4) {
    (grower, standing) = (any_of(edit rng, Grower.all), any_of(edit rng, Standing.all))
    id = add_lot(staff, farm_ids[Int(grower)], label.text, 9)
    if standing is :used_up { using.push(of_lot(id, 9)) }
    farm = [Text(grower.called), grower.shown()]
    known.push(Known { code: label.text, name: grower.shown(), farm, standing })
  }

  blend = any_of(edit rng, Standing.all)
  known.push(Known { code: "B-0001", name: "House blend", farm: [], standing: blend })
  if blend is :used_up { using.push(of_blend(1, 9)) }
  if not using.is_empty() { _ = staff.send(blending(using)) }

  tab = staff.open_tab("/blends/new")
  for it in known {
    if it.standing is not :in_recipe { continue }
    tab.type(picker, it.code)
    tab.click(css("[role=option] strong", text: it.code))
  }

  (known, tab)
}

test "in a blend, Enter adds just what was named in full, or says why it can't" {
  set_time_limit(2m)
  (seed, typing) = (each(0..6), each(Typing.all))
  play(() => {
    (known, tab) = stocked(seed)
    before = recipe(tab)
    of_farms = Grower.all.flat_map(it => [Text(it.called), it.shown()])
    for name in known.map(it => it.code) + of_farms {
      labeled = known.filter(it => it.code == name)
      grown = known.filter(it => it.code != name and it.farm.has(name))
      others = known.filter(it => {
        it.code != name
          and not it.farm.has(name)
          and text_search.contains("{it.code} {it.name}", typing.of(name))
      })

      tab.type(picker, typing.of(name))
      expect listed(tab)
        == (labeled + grown + others).filter(it => it.standing is :free).map(it => it.code)

      tab.press("enter")
      meant = if labeled.is_empty() { grown } else { labeled }
      if meant.first_where(it => it.standing is :free) is some(added) {
        expect recipe(tab) == before + [copy added.code]
        tab.click("Remove {added.code}")
      } else {
        is_there = meant.any(it => it.standing is :in_recipe)
        expect recipe(tab) == before
        expect tab.screen()
          .contains(if is_there { "is already in the recipe." } else { "is left." })
      }
    }
  })
}

test "in a lot's form, Enter chooses the first farm that has just the name that was typed" {
  set_time_limit(2m)
  (seed, typing) = (each(0..3), each(Typing.all))
  play(() => {
    staff = signed_in("admin")
    var rng = random.new(seed)
    growers = rng.sample(Grower.all, 4)
    for it in growers { _ = add_farm(staff, it.called, :peru, it.region) }
    tab = staff.open_tab("/lots")
    tab.click("Record a lot")
    for grower in growers {
      enter(tab, "From farm", typing.of(grower.shown()))
      expect tab.value("From farm") == grower.shown()
      enter(tab, "From farm", typing.of(grower.called))
      expect tab.value("From farm")
        == growers.first_where(it => it.called == grower.called)?.shown()
    }
  })
}
