// The example in README.md, step by step. If this has to change, so does that.
import test_tabs { BrowserTab, css, open_tab }
import server/scenarios { Checkpoint, checkpoint }
import ./helpers/accounts { mailed_code, sign_in_by_form }
import ./main { play }

with scenarios, test_tabs

fn fill_in(tab: BrowserTab, opener: Str, fields: [(Str, Str)], button: Str) {
  tab.click(opener)
  for (field, text) in fields {
    tab.type(field, text)
    if field is "From farm" | "Add a lot or a blend" { tab.press("enter") }
  }

  tab.click(button)
}

fn accept_invitation(tab: BrowserTab, name: Str, since: Checkpoint) {
  tab.visit("/reset#{mailed_code(name, since)}")
  tab.type("Password", "a-password")
  tab.click("Set password")
  tab.click("Sign in with it")
  sign_in_by_form(tab, name, "a-password")
}

test "the README's example runs as it's shown" {
  set_time_limit(3m)
  play(() => {
    (tab, since) = (open_tab("/"), checkpoint())
    sign_in_by_form(tab, "admin", "a-password")

    for (name, region, country, label, grams) in [
      ("Finca Luz", "Piura", "Peru", "LUZ-1", "60000"),
      ("Ama Farm", "Ashanti", "Ghana", "AMA-1", "50000"),
    ] {
      tab.click("Farms")
      farm = [("Farm's name", name), ("Region or district", region), ("Country of origin", country)]
      fill_in(tab, "Add a farm", farm, "Add farm")
      tab.click("Lots")
      lot = [("From farm", name), ("Lot label", label), ("Weight in grams", grams)]
      fill_in(tab, "Record a lot", lot, "Record lot")
    }

    tab.click("Blends")
    blend = [
      ("Name", "Grand cru"),
      ("Product", "Dark couverture"),
      ("Add a lot or a blend", "LUZ-1"),
      ("Grams of LUZ-1", "60000"),
      ("Add a lot or a blend", "AMA-1"),
      ("Grams of AMA-1", "40000"),
    ]
    fill_in(tab, "Record a blend", blend, "Record blend")

    tab.click("Buyers")
    fill_in(tab, "Add a buyer", [("Company", "Aare"), ("Town", "Bern")], "Add buyer")
    urs = [("Their name", "Urs"), ("Their email", "urs@example.com")]
    fill_in(tab, "Invite someone for Aare (Bern)", urs, "Send invitation")
    tab.click("Farms")
    rosa = [("Their name", "Rosa"), ("Their email", "rosa@example.com")]
    fill_in(tab, "Invite someone for Finca Luz (Piura)", rosa, "Send invitation")

    accept_invitation(tab, "rosa", since)
    tab.click("Show my name to Aare (Bern)")
    tab.click("Yes, show it")
    tab.click("Sign out")

    sign_in_by_form(tab, "admin", "a-password")
    fill_in(tab, "B-0001", [("View as", "Aare (Bern)")], "Release to Aare (Bern)")

    accept_invitation(tab, "urs", since)
    tab.click("Dark couverture B-0001")
    expect tab.texts(css(".stats dd"))[..2] == ["100’000 g", "60%"]
    expect tab.texts(css("tbody td")).join("|")
      == "Finca Luz (Piura)|Peru|LUZ-1 (60’000 g)|60’000 g|60%|"
        + "Unnamed farms|Ghana|Not shared|40’000 g|40%"
    for secret in ["Ama Farm", "AMA-1", "Grand cru"] { expect not tab.screen().contains(secret) }
  })
}
