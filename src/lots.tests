import test_tabs { css }
import server/scenarios { TestClient }
import ./account { signed_in }
import ./blends { blending, of_blend, of_lot }
import ./deliveries { delivering }
import ./factory { three_sales }
import ./farms { add_farm }
import ./main { play }

pub fn day(text: Str) -> time.Date { time.Date.parse(text) else panic("not a date") }

pub fn add_lot(
  staff: TestClient,
  farm_id: Str,
  label: Str,
  grams: Int,
  on: Str = "2027-02-01",
) -> Text {
  staff.send(Server.lots.add(LotDetails { farm_id, label, grams, received_on: day(on) }))
}

pub fn listed_lot(staff: TestClient, id: Str) -> ListedLot {
  copy (staff.send(Server.lots.list()).first_where(lot => lot.id == id) else panic("not listed"))
}

test "staff record a lot, correct its weight and delete it" with scenarios, test_tabs {
  play(() => {
    staff = signed_in("admin")
    _ = add_farm(staff, "Finca Luz", :peru, "Piura")
    tab = staff.open_tab("/lots")
    tab.click("Record a lot")
    tab.type("From farm", "luz")
    tab.click("Finca Luz (Piura)")
    tab.type("Lot label", "LUZ-1")
    tab.type("Weight in grams", "0")
    tab.click("Record lot")
    expect tab.is_visible("Enter a whole number of grams, from 1 to a billion.")
    tab.type("Weight in grams", "62500")
    expect tab.is_visible("62.500 kg")
    tab.click("Record lot")

    tab.click("Manage LUZ-1")
    tab.click("Edit")
    tab.type("Weight in grams", "64000")
    tab.click("Save")
    expect tab.texts(css("tbody td"))[..6]
      == ["LUZ-1", "Finca Luz (Piura)", "Peru", "Mar 1, 2027", "64’000 g", "64’000 g"]

    tab.click("Manage LUZ-1")
    tab.click("Delete")
    tab.click("Delete lot")
    expect staff.send(Server.lots.list()).is_empty()
  })
}

test "a lot needs a real farm, a label of its own and a date that has come" with scenarios {
  play(() => {
    staff = signed_in("admin")
    luz = add_farm(staff, "Finca Luz", :peru)
    _ = add_lot(staff, luz, "LUZ-1", 500, on: "2027-03-01")
    expect add_lot(staff, "nowhere", "LUZ-2", 500) fails e and e.message == "Choose a farm."
    expect add_lot(staff, luz, " luz-1", 500) fails e and e.message == "Another lot has that label."
    expect add_lot(staff, luz, "LUZ-2", 500, on: "2027-03-02") fails e
      and e.message.contains("future")
  })
}

test "a lot isn't edited or deleted from a screen that's out of date" with scenarios {
  play(() => {
    staff = signed_in("admin")
    id = add_lot(staff, add_farm(staff, "Finca Luz", :peru), "LUZ-1", 500)
    seen = listed_lot(staff, id).details
    _ = staff.send(Server.lots.update(id, Edit.of(seen, LotDetails { ..seen, grams: 600 })))
    relabeling = Server.lots.update(id, Edit.of(seen, LotDetails { ..seen, label: "LUZ-9" }))
    expect staff.send(relabeling) fails e and e.code == "changed_elsewhere"
    expect staff.send(Server.lots.delete(id, Seen.of(seen))) fails e
      and e.code == "changed_elsewhere"
  })
}

test "a label isn't recorded twice because of a doubled space" with scenarios {
  play(() => {
    staff = signed_in("admin")
    luz = add_farm(staff, "Finca Luz", :peru)
    _ = add_lot(staff, luz, "LUZ 1", 500)
    expect add_lot(staff, luz, "LUZ  1", 500) fails e and e.message == "Another lot has that label."
  })
}

test "staff see where all of a lot is now" with scenarios, test_tabs {
  play(() => {
    tab = three_sales().staff.open_tab("/lots")
    tab.click("LUZ-1")
    expect tab.texts(css(".stats dd")) == ["10’000 g", "31’555 g", "8’445 g", "50’000 g"]
    expect tab.texts(css("#in-blends li")) == ["B-0001 House blend 31’555 g"]
    expect tab.texts(css("#in-deliveries li")) == [
      "D-0003 to Zeller (Bern) Jan 1, 2027 · from B-0002 2’000 g",
      "D-0002 to Aare (Bern) Dec 31, 2026 · from B-0002 2’000 g",
      "D-0001 to Aare (Bern) Nov 10, 2026 · from B-0001 4’445 g",
    ]
  })
}

test "a lot that came by two routes is listed once for each blend and delivery" with scenarios {
  play(() => {
    it = three_sales()
    third = it.staff.send(blending([of_blend(1, 71_000), of_lot(it.luz_1, 1_000)]))
    _ = it.staff.send(delivering(third, it.aare, 36_000))
    _ = it.staff.send(blending([of_lot(it.luz_1, 5)], on: "2026-10-01"))
    found = it.staff.send(Server.lots.whereabouts(it.luz_1))
    expect found.lot.left == 8_995
    expect found.in_blends.map(part => "{part.other.code} {part.grams}")
      == ["B-0003 16277", "B-0004 5"]
    expect found.in_deliveries.map(part => part.grams) == [16_278, 2_000, 2_000, 4_445]
  })
}
