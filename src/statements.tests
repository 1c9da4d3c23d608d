import test_tabs { css }
import server/scenarios { TestClient, becomes_true, kill, start }
import ./consent
import ./deliveries
import ./helpers/accounts { signed_in }
import ./helpers/factories { Factory, empty_factory, three_sales }
import ./helpers/records {
  add_buyer, add_farm, add_line_of_blends, add_lot, blending, correcting, day, delivering, of_blend,
  of_lot,
}
import ./helpers/screens { all_of_2026, show_period, suppliers }
import ./helpers/strands { describe }
import ./main { play }

with scenarios

// Such as "D 2, 1: 30 g: LUZ-1 20, Peru pool 10".
fn summary(statement: Statement) -> Text {
  numbers = statement.deliveries.map(note => "{note.number}").join(", ")
  "D {numbers}: {statement.grams} g: {describe(statement.strands).join(", ")}"
}

const nothing = "D : 0 g: "

fn stated(buyer: TestClient, first: Str, last: Str) -> Text {
  summary(buyer.send(Server.statements.open(day(first), day(last))))
}

test "a statement has the buyer's deliveries from its first day to its last, as its preview does" {
  is_restarted = each(false, true)
  play(() => {
    it = three_sales()
    if is_restarted {
      kill()
      start([])
    }

    expect stated(it.urs, "2026-01-01", "2026-12-31")
      == "D 2, 1: 19500 g: Peru pool 8222, LUZ-1 6445, Ghana pool 4833"
    expect stated(it.urs, "2026-11-10", "2026-11-10")
      == "D 1: 10000 g: LUZ-1 4445, Ghana pool 3333, Peru pool 2222"
    expect stated(it.urs, "2026-11-11", "2026-12-30") == nothing
    expect stated(it.zoe, "2026-01-01", "2026-12-31") == nothing
    expect stated(it.zoe, "2027-01-01", "2027-12-31") == "D 3: 9500 g: Peru pool 8000, AMA-1 1500"

    for (buyer, id) in [(copy it.urs, copy it.aare), (copy it.zoe, copy it.zeller)] {
      for year in [2026, 2027] {
        (first, last) = (day("{year}-01-01"), day("{year}-12-31"))
        expect it.staff.send(Server.statements.preview(id, first, last))
          == buyer.send(Server.statements.open(first, last))
      }
    }
  })
}

test "it opens on this year, takes any period that runs forward, and is only for its buyer" {
  play(() => {
    it = three_sales()
    opened = it.zoe.send(Server.statements.open(none, none))
    expect "{opened.buyer_name}, {opened.first} to {opened.last}: {opened.grams}"
      == "Zeller (Bern), 2027-01-01 to 2027-12-31: 9500"
    expect stated(it.urs, "0001-01-01", "9999-12-31").starts_with("D 2, 1: 19500 g")
    expect stated(it.urs, "2026-11-10", "2026-11-09") fails e
      and e.message == "The last day can't be before the first."

    for outsider in [it.rosa, it.staff] {
      expect outsider.send(Server.statements.open(none, none)) fails e and e.kind is :forbidden
    }

    expect it.urs.send(Server.statements.preview(it.zeller, none, none)) fails e
      and e.kind is :forbidden
    expect it.staff.send(Server.statements.preview("nobody", none, none)) fails e
      and e.kind is :not_found
  })
}

test "a canceled delivery leaves the statement" {
  play(() => {
    it = three_sales()
    _ = it.staff.send(blending([of_blend(1, 71_000)]))
    it.staff.send(Server.deliveries.cancel(1))
    expect stated(it.urs, "2026-01-01", "2026-12-31")
      == "D 2: 9500 g: Peru pool 6000, LUZ-1 2000, Ghana pool 1500"
  })
}

test "single grams are delivered in the order that their lots were recorded, until none is left" {
  play(() => {
    Factory { staff, urs, luz, aare, .. } = empty_factory()
    recipe = ["A", "B", "C"].map(label => of_lot(add_lot(staff, luz, label, 1), 1))
    blend = staff.send(blending(recipe.reversed()))
    for at, label in ["A", "B", "C"] {
      date = "2027-02-2{at}"
      _ = staff.send(delivering(blend, aare, 1, on: date))
      expect stated(urs, date, date) == "D {at + 1}: 1 g: {label} 1"
    }

    expect staff.send(delivering(blend, aare, 1)) fails e and e.kind is :invalid
  })
}

test "a blend that's too deep to blend again can be delivered" {
  play(() => {
    staff = signed_in("admin")
    (luz, aare) = (add_farm(staff, "Finca Luz", :peru), add_buyer(staff, "Aare"))
    last = add_line_of_blends(staff, add_lot(staff, luz, "LUZ-1", 1_000), 1_000, count: 25)
    expect staff.send(blending([of_blend(last, 1_000)])) fails e
      and e.message.contains("too many blends")

    _ = staff.send(delivering(last, aare, 1_000))
    expect summary(staff.send(Server.statements.preview(aare, none, none)))
      == "D 1: 1000 g: Peru pool 1000"
  })
}

// ## Through the page

test "a buyer and the staff read the same statement, and choose its period" with test_tabs {
  play(() => {
    it = three_sales()
    (own, preview) = (it.urs.open_tab("/"), it.staff.open_tab("/buyers"))
    own.click("Statement")
    preview.click("Preview the statement for Aare (Bern)")
    for tab in [own, preview] {
      expect tab.texts(css("h1")) == ["Statement for Aare (Bern)"]
      expect (tab.value("First day"), tab.value("Last day")) == ("2027-01-01", "2027-12-31")
      expect tab.is_visible("There were no deliveries in this period.")

      show_period(tab, "2026-12-31", "2026-01-01")
      expect tab.is_visible("The last day can't be before the first.")
      show_period(tab, "2026-01-01", "2026-12-31")
      expect not tab.is_visible("The last day can't be before the first.")
      tab.reload()
      expect tab.is_visible("Cocoa delivered from January 1, 2026 to December 31, 2026")
      expect tab.texts(css(".stats dd")) == ["19’500 g", "2", "33.1%"]
      expect tab.texts(css("#countries li > *")).join("|")
        == "Peru|14’667 g|75.2%|Ghana|4’833 g|24.8%"
      expect suppliers(tab)
        == "Unnamed farms|Peru|Not shared|8’222 g|42.2%|"
          + "Finca Luz (Piura)|Peru|LUZ-1 (6’445 g)|6’445 g|33.1%|"
          + "Unnamed farms|Ghana|Not shared|4’833 g|24.8%"
      expect tab.texts(css("#your-deliveries td")).join("|")
        == "D-0002|Dec 31, 2026|B-0002|9’500 g|D-0001|Nov 10, 2026|B-0001|10’000 g"
      expect tab.texts(css("output")) == ["19’500 g", "19’500 g"]
    }
  })
}

test "an open statement follows a farm that hides its name, and a lot that moves" with test_tabs {
  play(() => {
    it = three_sales()
    tab = it.urs.open_tab(all_of_2026)
    expect tab.screen().contains("LUZ-1")
    it.rosa.send(Server.consent.withdraw(it.aare))
    expect becomes_true(5s, () => not tab.screen().lower_ascii().contains("luz"))
    expect suppliers(tab)
      == "Unnamed farms|Peru|Not shared|14’667 g|75.2%|Unnamed farms|Ghana|Not shared|4’833 g|24.8%"

    // Another browser has received only what's sent from now on.
    for address in [all_of_2026, "/batches", "/batches/1", "/batches/2"] {
      received = it.urs.open_tab(address, browser: "later").received_text()
      expect not received.contains("Finca Luz") and not received.contains("LUZ-1")
    }

    _ = it.staff.send(correcting(it.lot("RIO-1"), farm_id: it.ama))
    moved =
      "Unnamed farms|Ghana|Not shared|9’833 g|50.4%|Unnamed farms|Peru|Not shared|9’667 g|49.6%"
    expect becomes_true(5s, () => suppliers(tab) == moved)
    expect suppliers(it.zoe.open_tab("/statement"))
      == "Ama Farm (Ashanti)|Ghana|RIO-1 (5’000 g) AMA-1 (1’500 g)|6’500 g|68.4%|"
        + "Unnamed farms|Peru|Not shared|3’000 g|31.6%"
  })
}

test "it prints the buyer, the period and every row, even past 1,000 tonnes" with test_tabs {
  play(() => {
    staff = signed_in("admin")
    (luz, aare) = (add_farm(staff, "Finca Luz", :peru), add_buyer(staff, "Aare"))
    for label in ["A", "B", "C"] {
      blend =
        staff.send(blending([of_lot(add_lot(staff, luz, label, 1_000_000_000), 1_000_000_000)]))
      for _ in 0..10 { _ = staff.send(delivering(blend, aare, 100_000_000)) }
    }

    tab = staff.open_tab("/buyers/{aare}/statement")
    tab.set_printing(true)
    expect tab.is_visible("Statement for Aare (Bern)")
    expect tab.is_visible("Cocoa delivered from January 1, 2027 to December 31, 2027")
    expect tab.count(css("#your-deliveries tbody tr")) == 30
    expect tab.texts(css("output")) == ["3’000’000’000 g", "3’000’000’000 g"]
    for control in ["Print", "Show", "First day", "Sign out", "This is what Aare (Bern) sees."] {
      expect not tab.is_visible(control)
    }
  })
}
