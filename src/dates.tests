import test_tabs
import server/scenarios
import ./helpers/accounts { signed_in }
import ./helpers/records { add_farm, add_lot, blending, correcting, listed_lot, of_lot, too_early }
import ./lots
import ./main { play }

with scenarios, test_tabs

test "a lot or a blend is dated from 1 January 2000 on" {
  play(() => {
    staff = signed_in("admin")
    luz = add_farm(staff, "Finca Luz", :peru)
    id = add_lot(staff, luz, "LUZ-1", 500, on: "2000-01-01")
    seen = listed_lot(staff, id)
    for date in ["0027-01-08", "1999-12-31"] {
      expect add_lot(staff, luz, "LUZ-2", 500, on: date) fails e and e.message == too_early
      expect staff.send(correcting(seen, on: date)) fails e and e.message == too_early
      expect staff.send(blending([of_lot(id, 100)], on: date)) fails e and e.message == too_early
    }

    expect staff.send(blending([of_lot(id, 100)], on: "2000-01-01")) == 1
    expect staff.send(Server.lots.list()).map(it => it.details) == [seen.details]
  })
}

test "the forms for a lot and a blend ask for the year in four digits" {
  play(() => {
    staff = signed_in("admin")
    _ = add_farm(staff, "Finca Luz", :peru, "Piura")
    tab = staff.open_tab("/lots")
    tab.click("Record a lot")
    tab.type("From farm", "luz")
    tab.click("Finca Luz (Piura)")
    tab.type("Lot label", "LUZ-1")
    tab.type("Weight in grams", "500")
    tab.type("Received on", "0027-01-08")
    tab.click("Record lot")
    expect tab.is_visible(too_early)
    tab.type("Received on", "2027-01-08")
    tab.click("Record lot")

    tab.visit("/blends/new")
    tab.type("Name", "Grand cru")
    tab.type("Add a lot or a blend", "luz")
    tab.press("enter")
    tab.click("Use all of LUZ-1")
    tab.type("Made on", "0027-01-09")
    tab.click("Record blend")
    expect tab.is_visible(too_early)
  })
}
