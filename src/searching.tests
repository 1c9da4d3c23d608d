// A table searches its rows' fields, which needn't be what its cells draw.
import test_tabs { BrowserTab, css }
import server/scenarios { wait }
import ../share/countries { Country }
import ../share/products { Product }
import ./helpers/accounts { signed_in }
import ./helpers/records { add_farm, add_lot, blending, of_lot }
import ./main { play }

with scenarios, test_tabs

fn check_finds(tab: BrowserTab, label: Str) {
  tab.type("Search", label)
  wait(1s)
  expect tab.texts(css("tbody td")).has(label)
}

test "the farms and the lots are found by each country's label" {
  set_time_limit(2m)
  play(() => {
    staff = signed_in("admin")
    for at, country in Country.all {
      _ = add_lot(staff, add_farm(staff, "Farm {at}", country), "L-{at}", 1)
    }

    tab = staff.open_tab(each("/farms", "/lots"))
    for country in Country.all { check_finds(tab, country.label) }
  })
}

test "the blends are found by each product's label" {
  play(() => {
    staff = signed_in("admin")
    lot = add_lot(staff, add_farm(staff, "Finca Luz", :peru), "LUZ-1", 100)
    for product in Product.all { _ = staff.send(blending([of_lot(lot, 1)], "House", product)) }

    tab = staff.open_tab("/blends")
    for product in Product.all { check_finds(tab, product.label) }
  })
}
