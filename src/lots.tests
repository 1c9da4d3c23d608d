import test_tabs { css }
import server/scenarios
import ./helpers/accounts { signed_in }
import ./helpers/records { add_farm, add_lot, correcting, listed_lot }
import ./main { play }

test "staff record a lot, correct its weight and delete it" with scenarios, test_tabs {
  play(() => {
    staff = signed_in("admin")
    _ = add_farm(staff, "Finca Luz", :peru, "Piura")
    tab = staff.open_tab("/lots")
    tab.click("Record a lot")
    tab.type("From farm", "luz")
    tab.click("Finca Luz (Piura)")
    tab.type("Lot label", "LUZ-1")
    tab.type("Weight in grams", "0")
    tab.click("Record lot")
    expect tab.is_visible("Enter a whole number of grams, from 1 to a billion.")
    tab.type("Weight in grams", "62500")
    expect tab.is_visible("62.500 kg")
    tab.click("Record lot")

    tab.click("Manage LUZ-1")
    tab.click("Edit")
    tab.type("Weight in grams", "64000")
    tab.click("Save")
    expect tab.texts(css("tbody td"))[..6]
      == ["LUZ-1", "Finca Luz (Piura)", "Peru", "Mar 1, 2027", "64’000 g", "64’000 g"]

    tab.click("Manage LUZ-1")
    tab.click("Delete")
    tab.click("Delete lot")
    expect staff.send(Server.lots.list()).is_empty()
  })
}

test "a lot needs a real farm, a label of its own and a date that has come" with scenarios {
  play(() => {
    staff = signed_in("admin")
    luz = add_farm(staff, "Finca Luz", :peru)
    _ = add_lot(staff, luz, "LUZ-1", 500, on: "2027-03-01")
    expect add_lot(staff, "nowhere", "LUZ-2", 500) fails e and e.message == "Choose a farm."
    expect add_lot(staff, luz, " luz-1", 500) fails e and e.message == "Another lot has that label."
    expect add_lot(staff, luz, "LUZ-2", 500, on: "2027-03-02") fails e
      and e.message.contains("future")
  })
}

test "a lot isn't edited or deleted from a screen that's out of date" with scenarios {
  play(() => {
    staff = signed_in("admin")
    id = add_lot(staff, add_farm(staff, "Finca Luz", :peru), "LUZ-1", 500)
    seen = listed_lot(staff, id)
    _ = staff.send(correcting(seen, grams: 600))
    expect staff.send(correcting(seen, label: "LUZ-9")) fails e and e.code == "changed_elsewhere"
    expect staff.send(Server.lots.delete(id, Seen.of(seen.details))) fails e
      and e.code == "changed_elsewhere"
  })
}

test "a label isn't recorded twice because of a doubled space" with scenarios {
  play(() => {
    staff = signed_in("admin")
    luz = add_farm(staff, "Finca Luz", :peru)
    _ = add_lot(staff, luz, "LUZ 1", 500)
    expect add_lot(staff, luz, "LUZ  1", 500) fails e and e.message == "Another lot has that label."
  })
}
