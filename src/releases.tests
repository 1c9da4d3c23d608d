import test_tabs { css }
import server/scenarios
import ./batches
import ./helpers/factories { small_factory }
import ./main { play }

with scenarios, test_tabs

test "staff preview a blend as each buyer, release it and take it back" {
  play(() => {
    it = small_factory()
    tab = it.staff.open_tab("/blends/1")
    expect tab.texts(css(".supply .lead")) == ["Finca Luz", "El Sol", "Kofi's Grove", "Rio Verde"]
    tab.type("View as", "Zeller (Bern)")
    expect tab.texts(css(".supply .weight")) == ["800 g", "200 g"]
    tab.type("View as", "Aare (Bern)")
    expect tab.texts(css(".supply .weight")) == ["400 g", "400 g", "200 g"]

    tab.click("Release to Aare (Bern)")
    expect it.urs.open_tab("/batches/1").texts(css("svg text")) == tab.texts(css("svg text"))
    tab.type("View as", "Staff")
    expect tab.texts(css("#released-to a")) == ["Aare"]
    tab.click("Take back from Aare (Bern)")
    expect it.urs.send(Server.batches.open(1)) fails e and e.kind is :not_found
  })
}

test "a preview is safe to print for the buyer, since it has nothing that's only for staff" {
  play(() => {
    it = small_factory()
    tab = it.staff.open_tab("/blends/2?buyer={it.zeller}")
    expect tab.texts(css("h1")) == ["Dark couverture B-0002"]
    for secret in ["Luz", "LUZ", "El Sol"] {
      expect not tab.screen().contains(secret) and not tab.title().contains(secret)
    }
  })
}

test "the staff's lists say who has each blend, and who has approved whom" {
  play(() => {
    it = small_factory()
    it.staff.send(Server.releases.release(1, it.zeller))
    tab = it.staff.open_tab("/blends")
    expect tab.texts(css("td.recipients")) == ["Aare (Bern), Zeller (Bern)", "Zeller (Bern)"]
    tab.click("Buyers")
    expect tab.texts(css("td.count")) == ["1", "1", "2", "0"]
    tab.click("Farms")
    expect tab.texts(css("tbody strong"))
      == ["Ama Farm", "El Sol", "Finca Luz", "Kofi's Grove", "Rio Verde"]
    expect tab.texts(css("td .named-to")) == ["Nobody", "Nobody", "Aare (Bern)", "Nobody", "Nobody"]
  })
}
