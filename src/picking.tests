// What Enter takes, once something has been typed to find a lot, a blend or a farm.
import test_tabs { BrowserTab, css }
import server/scenarios { TestClient }
import ./account { signed_in }
import ./blends { blending, of_lot }
import ./farms { add_farm }
import ./lots { add_lot }
import ./main { play }

with scenarios, test_tabs

const picker = "Add a lot or a blend"

fn listed(tab: BrowserTab) -> List<Text> { tab.texts(css("[role=option] strong")) }

fn recipe(tab: BrowserTab) -> List<Text> { tab.texts(css(".line strong")) }

fn enter(tab: BrowserTab, field: Str, typed: Str) {
  tab.type(field, typed)
  tab.press("enter")
}

// Returns a member of staff, and the id of LUZ-1, which was recorded after LUZ-10.
fn two_lots() -> (TestClient, Text) {
  staff = signed_in("admin")
  luz = add_farm(staff, "Finca Luz", :peru)
  _ = add_lot(staff, luz, "LUZ-10", 1_000)
  luz_1 = add_lot(staff, luz, "LUZ-1", 1_000)
  (staff, luz_1)
}

test "a whole label comes first, and Enter adds it" {
  play(() => {
    tab = two_lots().0.open_tab("/blends/new")
    tab.type(picker, "LUZ-")
    expect listed(tab) == ["LUZ-10", "LUZ-1"]
    tab.type(picker, each("LUZ-1", "luz-1"))
    expect listed(tab) == ["LUZ-1", "LUZ-10"]
    tab.press("enter")
    expect recipe(tab) == ["LUZ-1"]
  })
}

test "Enter on a label that's in the recipe adds nothing, and doesn't record the blend" {
  play(() => {
    tab = two_lots().0.open_tab("/blends/new")
    tab.type("Name", "Grand cru")
    enter(tab, picker, "LUZ-1")
    tab.click("Use all of LUZ-1")
    enter(tab, picker, "LUZ-1")
    expect tab.address() == "/blends/new" and recipe(tab) == ["LUZ-1"]
    expect tab.is_visible("LUZ-1 is already in the recipe.")

    tab.click(css("[role=option]", showing: "LUZ-10"))
    expect recipe(tab) == ["LUZ-1", "LUZ-10"]
    expect not tab.is_visible("LUZ-1 is already in the recipe.")

    // This time the list is empty.
    tab.click("Use all of LUZ-10")
    enter(tab, picker, "LUZ-10")
    expect tab.address() == "/blends/new" and tab.is_visible("LUZ-10 is already in the recipe.")
  })
}

test "Enter on a label that's used up adds nothing, and the others can still be chosen" {
  play(() => {
    (staff, luz_1) = two_lots()
    _ = staff.send(blending([of_lot(luz_1, 1_000)]))
    tab = staff.open_tab("/blends/new")
    enter(tab, picker, "LUZ-1")
    expect recipe(tab) == [] and tab.is_visible("None of LUZ-1 is left.")

    if each(true, false) {
      tab.click(css("[role=option]", showing: "LUZ-10"))
    } else {
      tab.press("arrowdown")
      tab.press("enter")
    }

    expect recipe(tab) == ["LUZ-10"]
  })
}

test "a farm's whole name comes first in a lot's form, whether it's new or edited" {
  play(() => {
    staff = signed_in("admin")
    _ = add_lot(staff, add_farm(staff, "Cooperativa El Sol", :peru, "Cusco"), "COO-1", 1_000)
    _ = add_farm(staff, "El Sol", :peru, "Piura")
    tab = staff.open_tab("/lots")
    is_new = each(true, false)
    if is_new {
      tab.click("Record a lot")
    } else {
      tab.click("Manage COO-1")
      tab.click("Edit")
    }

    tab.type("From farm", "Sol")
    expect tab.texts(css("[role=option]")) == ["Cooperativa El Sol (Cusco)", "El Sol (Piura)"]
    enter(tab, "From farm", "El Sol")
    expect tab.value("From farm") == "El Sol (Piura)"

    tab.type("Lot label", "SOL-1")
    tab.type("Weight in grams", "500")
    tab.click(if is_new { "Record lot" } else { "Save" })
    expect tab.texts(css("tbody td"))[..2] == ["SOL-1", "El Sol (Piura)"]
  })
}
