import test_tabs { css }
import server/scenarios
import ./helpers/accounts { signed_in }
import ./helpers/records { add_farm }
import ./main { play }

test "staff add a farm and correct it" with scenarios, test_tabs {
  play(() => {
    tab = signed_in("admin").open_tab("/farms")
    tab.click("Add a farm")
    tab.type("Farm's name", "Finca Luz")
    tab.type("Region or district", "Piura")
    tab.type("Country of origin", "Ecuador")
    tab.click("Add farm")
    tab.click("Edit Finca Luz (Piura)")
    tab.type("Country of origin", "Peru")
    tab.click("Save")
    expect tab.texts(css("tbody td"))[..3] == ["Finca Luz", "Piura", "Peru"]
  })
}

test "two farms may share a name, but not in one region" with scenarios {
  play(() => {
    staff = signed_in("admin")
    _ = add_farm(staff, "Finca Luz", :peru, "Piura")
    _ = add_farm(staff, "Finca Luz", :peru, "Cusco")
    expect add_farm(staff, "FINCA LUZ", :peru, "Piura") fails e
      and e.message.contains("already has")
  })
}
