import test_tabs { BrowserTab, css }
import server/scenarios { becomes_true, wait }
import ./consent
import ./deliveries
import ./helpers/factories { Factory, empty_factory }
import ./helpers/records { add_farm, approve_buyer, delivering }
import ./helpers/screens { all_of_2026, show_period, suppliers }
import ./main { play }

with scenarios, test_tabs

fn two_sales() -> Factory {
  it = empty_factory()
  sol = add_farm(it.staff, "El Sol", :peru)
  it.sell("2026-11-10", [
    (it.luz, "LUZ-1", 1_200_100),
    (it.luz, "LUZ-2", 300_200),
    (sol, "SOL-1", 499_900),
  ])
  it.sell("2026-12-01", [(it.ama, "AMA-1", 750_000)])
  it
}

fn in_kilograms(tab: BrowserTab) -> BrowserTab {
  tab.click("Kilograms")
  tab
}

// The three totals, and then the countries, the farms and pools, and the deliveries.
fn figures(tab: BrowserTab) -> List<Text> {
  [
    tab.texts(css(".stats > :first-child dd, output")).join("|"),
    tab.texts(css("#countries li > *")).join("|"),
    suppliers(tab),
    tab.texts(css("#your-deliveries td:is(:first-child, :last-child)")).join("|"),
  ]
}

fn has_grams(tab: BrowserTab) -> Bool {
  tab.screen().words().list().any(word => word.starts_with("g") and word.size <= 2)
}

test "a statement opens in grams, can be read in kilograms, and goes back as it was" {
  play(() => {
    it = two_sales()
    preview = it.staff.open_tab("/buyers/{it.aare}{all_of_2026}")
    for tab in [it.urs.open_tab(all_of_2026), preview] {
      at_first = tab.screen()
      expect figures(tab)[0] == "2’750’200 g|2’750’200 g|2’750’200 g" and has_grams(tab)
      expect tab.texts(css("[aria-pressed=true]")) == ["Grams"]

      tab.click("Kilograms")
      expect tab.texts(css("[aria-pressed=true]")) == ["Kilograms"] and not has_grams(tab)
      expect tab.texts(css(".stats dd")) == ["2’750 kg", "2", "54.6%"]
      expect figures(tab) == [
        "2’750 kg|2’750 kg|2’750 kg",
        "Peru|2’000 kg|72.7%|Ghana|750 kg|27.3%",
        "Finca Luz (Piura)|Peru|LUZ-1 (1’200 kg) LUZ-2 (300 kg)|1’500 kg|54.6%|"
          + "Unnamed farms|Ghana|Not shared|750 kg|27.3%|Unnamed farms|Peru|Not shared|500 kg|18.2%",
        "D-0002|750 kg|D-0001|2’000 kg",
      ]

      tab.click("Grams")
      expect tab.screen() == at_first
    }
  })
}

test "the choice lasts through a new period, a reload and a printout, and no further" {
  set_time_limit(3m)
  play(() => {
    it = two_sales()
    (own, preview) =
      (it.urs.open_tab("/statement"), it.staff.open_tab("/buyers/{it.aare}/statement"))
    one_day: List<Text> = [
      "750 kg|750 kg|750 kg",
      "Ghana|750 kg|100%",
      "Unnamed farms|Ghana|Not shared|750 kg|100%",
      "D-0002|750 kg",
    ]
    for tab in [own, preview] {
      tab.click("Kilograms")
      show_period(tab, "2026-12-01", "2026-12-01")
      expect figures(tab) == one_day
      tab.reload()
      expect figures(tab) == one_day

      tab.set_printing(true)
      expect figures(tab) == one_day and not has_grams(tab)
      expect not tab.is_visible("Grams") and not tab.is_visible("Kilograms")
      tab.set_printing(false)

      show_period(tab, "2026-12-02", "2026-12-31")
      expect tab.is_visible("There were no deliveries in this period.")
    }

    own.visit("/batches/2")
    expect own.texts(css(".stats > :first-child dd, output")).all(text => text == "750’000 g")
    expect own.screen().contains("750’000 g") and not own.screen().contains("kg")

    own.click("Statement")
    show_period(own, "2026-12-01", "2026-12-01")
    expect figures(own)[0] == "750’000 g|750’000 g|750’000 g"
  })
}

test "a unit that's chosen while a new period is on its way keeps that period" {
  play(() => {
    tab = two_sales().urs.open_tab(all_of_2026)
    tab.set_network(:late_request(3s), only: "statements/open")
    show_period(tab, "2026-12-01", "2026-12-01")
    tab.click("Kilograms")
    tab.set_network(:ok)
    wait(10s)
    expect figures(tab)[3] == "D-0002|750 kg"
    tab.reload()
    expect figures(tab)[3] == "D-0002|750 kg"
  })
}

test "an open statement's kilograms follow a farm that hides its name, and its deliveries" {
  play(() => {
    it = two_sales()
    tab = in_kilograms(it.urs.open_tab(all_of_2026))
    it.rosa.send(Server.consent.withdraw(it.aare))
    pools =
      "Unnamed farms|Peru|Not shared|2’000 kg|72.7%|Unnamed farms|Ghana|Not shared|750 kg|27.3%"
    expect becomes_true(5s, () => suppliers(tab) == pools)

    it.staff.send(Server.deliveries.cancel(2))
    expect becomes_true(5s, () => figures(tab)[3] == "D-0001|2’000 kg")
    expect figures(tab)[..3] == [
      "2’000 kg|2’000 kg|2’000 kg",
      "Peru|2’000 kg|100%",
      "Unnamed farms|Peru|Not shared|2’000 kg|100%",
    ]

    it.sell("2026-12-15", [(it.luz, "LUZ-3", 400)])
    expect becomes_true(5s, () => figures(tab)[3] == "D-0003|1 kg|D-0001|2’000 kg")
  })
}

test "a lot that comes to nothing keeps its row" {
  play(() => {
    it = two_sales()
    it.sell("2026-12-15", [(it.luz, "LUZ-3", 10_000), (it.luz, "LUZ-4", 120)])
    tab = in_kilograms(it.urs.open_tab("/statement?first=2026-12-15&last=2026-12-15"))
    expect figures(tab) == [
      "10 kg|10 kg|10 kg",
      "Peru|10 kg|100%",
      "Finca Luz (Piura)|Peru|LUZ-3 (10 kg) LUZ-4 (0 kg)|10 kg|100%",
      "D-0003|10 kg",
    ]
  })
}

test "a half goes up, and a gram less goes down" {
  play(() => {
    it = empty_factory()
    blend = it.add_batch([(it.luz, "LUZ-1", 4_999)])
    tab = in_kilograms(it.urs.open_tab("/statement"))
    for (date, grams, code, shown) in [
      ("2026-11-10", 2_499, "D-0001", "2 kg"),
      ("2026-11-11", 2_500, "D-0002", "3 kg"),
    ] {
      _ = it.staff.send(delivering(blend, it.aare, grams, on: date))
      show_period(tab, date, date)
      expect figures(tab) == [
        "{shown}|{shown}|{shown}",
        "Peru|{shown}|100%",
        "Finca Luz (Piura)|Peru|LUZ-1 ({shown})|{shown}|100%",
        "{code}|{shown}",
      ]
    }
  })
}

test "three blends of 1,000 tonnes make three million kilograms" {
  play(() => {
    it = empty_factory()
    for label in ["A", "B", "C"] { it.sell("2026-11-10", [(it.luz, label, 1_000_000_000)]) }
    shown = figures(in_kilograms(it.urs.open_tab(all_of_2026)))
    expect shown[0] == "3’000’000 kg|3’000’000 kg|3’000’000 kg"
    expect shown[3] == "D-0003|1’000’000 kg|D-0002|1’000’000 kg|D-0001|1’000’000 kg"
  })
}

test "rows that would each round down still add up, and sorting them moves no kilogram" {
  play(() => {
    it = empty_factory()
    sol = add_farm(it.staff, "El Sol", :peru)
    it.sell("2026-11-10", [(it.luz, "LUZ-1", 700), (it.luz, "LUZ-2", 700)])
    it.sell("2026-11-11", [(sol, "SOL-1", 1_400)])
    it.sell("2026-11-12", [(it.ama, "AMA-1", 1_450)])
    it.sell("2026-11-13", [(add_farm(it.staff, "Rio Verde", :ecuador), "RIO-1", 300)])
    tab = in_kilograms(it.urs.open_tab(all_of_2026))
    expect figures(tab) == [
      "5 kg|5 kg|5 kg",
      "Peru|3 kg|61.5%|Ghana|2 kg|31.9%|Ecuador|0 kg|6.6%",
      "Unnamed farms|Ghana|Not shared|2 kg|31.9%|Unnamed farms|Peru|Not shared|2 kg|30.8%|"
        + "Finca Luz (Piura)|Peru|LUZ-1 (1 kg) LUZ-2 (0 kg)|1 kg|30.8%|"
        + "Unnamed farms|Ecuador|Not shared|0 kg|6.6%",
      "D-0004|0 kg|D-0003|2 kg|D-0002|2 kg|D-0001|1 kg",
    ]

    // They sort by their grams, so the two that weigh the same stay as they were.
    tab.click(css("#your-deliveries th button", text: "Weight"))
    expect figures(tab)[3] == "D-0004|0 kg|D-0002|2 kg|D-0001|1 kg|D-0003|2 kg"
  })
}

test "a farm can read less than a lighter one in another country, but its batch is in grams" {
  play(() => {
    it = empty_factory()
    approve_buyer(it.kofi, it.aare)
    grove = add_farm(it.staff, "Kofi's Grove", :ghana)
    it.sell("2026-11-10", [
      (it.luz, "LUZ-1", 1_450),
      (it.ama, "AMA-1", 1_400),
      (grove, "KOF-1", 300),
    ])
    tab = in_kilograms(it.urs.open_tab(all_of_2026))
    expect figures(tab) == [
      "3 kg|3 kg|3 kg",
      "Ghana|2 kg|54%|Peru|1 kg|46%",
      "Finca Luz (Piura)|Peru|LUZ-1 (1 kg)|1 kg|46%|"
        + "Ama Farm (Ashanti)|Ghana|AMA-1 (2 kg)|2 kg|44.4%|Unnamed farms|Ghana|Not shared|0 kg|9.5%",
      "D-0001|3 kg",
    ]

    tab.visit("/batches/1")
    expect tab.texts(css("td:nth-child(4):not(:last-child)")) == ["1’450 g", "1’400 g", "300 g"]
  })
}
