import test_tabs { css }
import server/scenarios
import ./helpers/accounts { signed_in }
import ./main { play }

test "staff add a buyer and correct it, but can't add it twice" with scenarios, test_tabs {
  play(() => {
    tab = signed_in("admin").open_tab("/buyers")
    tab.click("Add a buyer")
    tab.type("Company", "Confiserie Are")
    tab.type("Town", "Bern")
    tab.click("Add buyer")
    tab.click("Edit Confiserie Are (Bern)")
    tab.type("Company", "Confiserie Aare")
    tab.click("Save")
    expect tab.texts(css("tbody strong")) == ["Confiserie Aare"]

    tab.click("Add a buyer")
    tab.type("Company", "confiserie AARE ")
    tab.type("Town", "Bern")
    tab.click("Add buyer")
    expect tab.is_visible("That town already has a buyer with this name.")
  })
}
