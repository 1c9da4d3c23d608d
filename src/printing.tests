// A batch or a statement in its print styles. test/printouts.py puts some on sheets of A4.
import test_tabs { BrowserTab, becomes_true, css }
import server/scenarios
import ./consent
import ./helpers/accounts { signed_in }
import ./helpers/factories { empty_factory, long_names, one_blend, small_factory }
import ./helpers/records { add_farm, add_rework_line }
import ./helpers/screens { check_cards, laptop, open_at, phone }
import ./main { play }

with scenarios, test_tabs

fn farms(count: Int) -> List<Text> { List.filled_by(count, n => "Farm {n + 1}") }

fn cards(tab: BrowserTab) -> List<Text> { tab.texts(css("svg[role=img] text")) }

fn rows(tab: BrowserTab) -> List<Text> { tab.texts(css(".paper-outline p")) }

fn start_printing(tab: BrowserTab) {
  tab.set_printing(true)
  expect tab.texts(css("[role=tab], [role=treeitem]")) == []
  expect not tab.is_visible("Zoom in") and not tab.is_visible(css(".diagram"))
}

test "33 farms are printed as an outline, for the buyer and in the preview" {
  set_time_limit(3m)
  play(() => {
    it = one_blend(farms(33), 50_000)
    for tab in [
      open_at(it.urs, "/batches/1", laptop),
      it.staff.open_tab("/blends/1?buyer={it.aare}"),
    ] {
      start_printing(tab)
      expect cards(tab) == [] and rows(tab)[0] == "Bean blend B-0001 1’650’000 g"
      expect rows(tab)[1..].sorted()
        == farms(33).map(name => Text("{name}, San Martín, Peru 50’000 g")).sorted()
    }
  })
}

test "three are printed as a diagram however it's zoomed, and the screen is then as it was left" {
  set_time_limit(3m)
  play(() => {
    tab = open_at(one_blend(farms(3), 50_000).urs, "/batches/1", laptop)
    tab.click("Zoom in")
    (shown, batch) = (cards(tab), tab.bounding_box(css(".batch rect")))
    start_printing(tab)
    expect cards(tab) == shown and rows(tab) == []
    expect (tab.bounding_box(css(".batch rect")).width - 150.0).abs() < 1.0

    tab.set_printing(false)
    expect tab.bounding_box(css(".batch rect")) == batch
  })
}

test "a line of rework is printed with all that the screen's outline has" {
  set_time_limit(3m)
  play(() => {
    staff = signed_in("admin")
    add_rework_line(staff, add_farm(staff, "Finca Luz", :peru), 15, 150_000)
    tab = open_at(staff, "/blends/15", laptop)
    start_printing(tab)
    printed = rows(tab)
    tab.set_printing(false)
    tab.click("Outline")
    tab.resize(laptop.0, 2_000)
    expect printed == tab.texts(css("[role=treeitem]"))

    weights =
      printed.filter_map(row => row.strip_prefix("Finca Luz, Lowlands, Peru ").map(it => Text(it)))
    expect weights[..3] == ["350’000 g", "105’000 g", "31’500 g"] and weights.last() == "1 g"
    expect weights.sum(it => it.replace("’", "").replace(" g", "").to_int() else never) == 500_000
  })
}

test "an outline is printed with every blend open, and those that were closed stay closed" {
  set_time_limit(3m)
  play(() => {
    tab = small_factory().urs.open_tab("/batches/2")
    tab.click("Outline")
    whole = tab.texts(css("[role=treeitem]"))
    tab.click(css("[role=treeitem]", showing: "B-0001"))
    start_printing(tab)
    expect rows(tab) == whole and whole.size == 6 and cards(tab) == []
    tab.set_printing(false)
    expect tab.count(css("[role=treeitem]")) == 3
  })
}

test "long names are printed whole, until a farm hides its own" {
  set_time_limit(3m)
  play(() => {
    it = one_blend(long_names, 12_500_000)
    (tab, on_phone) = (open_at(it.urs, "/batches/1", laptop), open_at(it.urs, "/batches/1", phone))
    start_printing(tab)
    expect tab.texts(css(".supply .lead")) == long_names
    check_cards(tab)
    tab.set_printing(false)

    signed_in("farmer-3").send(Server.consent.withdraw(it.aare))
    expect becomes_true(
      5s,
      () => [tab, on_phone].all(one => not one.screen().contains("Oro Verde")),
    )
    shown = cards(tab)
    expect shown[16..].join("|")
      == "Unnamed farms|12’500’000 g|Peru|20%|Bean blend|B-0001 · 62’500’000 g"
    for printed in [tab, on_phone] {
      start_printing(printed)
      expect not printed.screen().contains("Oro Verde")
    }

    expect cards(tab) == shown and rows(on_phone).last() == "Unnamed farms, Peru 12’500’000 g"
  })
}

// The browser would shrink a printout that's wider than its sheet.
test "the widest name fits A4 wherever a buyer's printout has it" {
  set_time_limit(3m)
  play(() => {
    wide = "W".repeat(60)
    it = one_blend([copy wide], 1_000_000_000, region: wide)
    farmer = signed_in("farmer-0").open_tab("/")
    farmer.type("A few words about your farm", wide)
    farmer.click("Save story")

    tab = open_at(it.urs, "/batches/1", (718, 1_047))
    start_printing(tab)
    expect tab.texts(css("figcaption")) == ["{wide}, {wide}"]
    expect not tab.overflows_horizontally(css("html, figure"))
    check_cards(tab)
  })
}

test "the widest row of farms fits A4 with its lots' weights, in a batch and a statement" {
  set_time_limit(3m)
  play(() => {
    (it, wide) = (empty_factory(), "W".repeat(60))
    farm_id = it.add_named_farm("ines", wide, :sao_tome_and_principe, wide)
    for n in 10..22 {
      it.sell("2027-02-20", [(farm_id, "{n}{"W".repeat(28)}", 1_000_000_000)])
    }

    // This is A4's width inside margins of half an inch.
    tab = open_at(it.urs, "/batches", (698, 1_026))
    for address in ["/batches/1", "/statement"] {
      tab.visit(address)
      tab.set_printing(true)
      expect tab.texts(css("td div"))[0] == "10{"W".repeat(28)} (1’000’000’000 g)"
      expect not tab.overflows_horizontally(css("html, :has(> table), td"))
      tab.set_printing(false)
    }
  })
}

test "a farm's lots open under it in the outline, and are printed in the table alone" {
  set_time_limit(3m)
  play(() => {
    it = empty_factory()
    sol = add_farm(it.staff, "El Sol", :peru)
    _ = it.add_batch([(it.luz, "LUZ-1", 300), (it.luz, "LUZ-2", 500), (sol, "SOL-1", 200)])
    tab = it.urs.open_tab("/batches/1")
    tab.click("Outline")
    for name in ["Finca Luz", "Unnamed farms"] { tab.click(css("[role=treeitem]", showing: name)) }
    (batch, farm, pool) =
      ("Bean blend B-0001 1’000 g", "Finca Luz, Piura, Peru 800 g", "Unnamed farms, Peru 200 g")
    expect tab.texts(css("[role=treeitem]")) == [batch, farm, "LUZ-2 500 g", "LUZ-1 300 g", pool]

    start_printing(tab)
    expect rows(tab) == [batch, farm, pool]
    expect tab.texts(css("td div")) == ["LUZ-2 (500 g)", "LUZ-1 (300 g)"]
  })
}
