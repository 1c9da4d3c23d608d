import test_tabs { css }
import server/scenarios { anonymous, becomes_true, kill, start }
import ./blends
import ./consent
import ./helpers/accounts { signed_in }
import ./helpers/factories { empty_factory, small_factory, three_sales }
import ./helpers/records { add_farm, add_lot, blending, of_blend, of_lot }
import ./helpers/strands { describe }
import ./main { play }
import ./releases

with scenarios

test "a buyer sees the farms that approved them, and one pool for each country's others" {
  play(() => {
    batch = small_factory().urs.send(Server.batches.open(2))
    expect batch.grams == 800 and batch.farms.map(farm => farm.name) == ["Finca Luz"]
    expect describe(batch.strands)
      == ["LUZ-2 300", "LUZ-1 200 via 1", "Peru pool 200 via 1", "Ghana pool 100 via 1"]
  })
}

test "a route lists the blends from the batch back to the farm" {
  play(() => {
    it = small_factory()
    third = it.staff.send(blending([of_blend(2, 80)]))
    expect describe(it.staff.send(Server.releases.preview(third, it.zeller)).strands)
      == ["Peru pool 40 via 2 via 1", "Peru pool 30 via 2", "Ghana pool 10 via 2 via 1"]
  })
}

test "withdrawing an approval hides the farm in older batches, and lasts through a restart" {
  play(() => {
    it = small_factory()
    it.rosa.send(Server.consent.withdraw(it.aare))
    kill()
    start([])
    batch = it.urs.send(Server.batches.open(2))
    expect batch.farms.is_empty()
    expect describe(batch.strands)
      == ["Peru pool 400 via 1", "Peru pool 300", "Ghana pool 100 via 1"]
  })
}

test "a preview is just what that buyer is sent" {
  play(() => {
    it = small_factory()
    expect it.staff.send(Server.releases.preview(2, it.aare)) == it.urs.send(Server.batches.open(2))
    expect it.staff.send(Server.releases.preview(2, it.zeller))
      == it.zoe.send(Server.batches.open(2))
    expect it.zoe.send(Server.batches.open(2)).farms.is_empty()
    expect it.staff.send(Server.releases.preview(2, none)).farms.size == 4
    expect it.zoe.send(Server.releases.preview(2, it.aare)) fails e and e.kind is :forbidden
  })
}

test "only a buyer opens a batch, and only while it's released to them" {
  play(() => {
    it = small_factory()
    expect anonymous().send(Server.batches.open(2)) fails e and e.kind is :signed_out
    expect it.rosa.send(Server.batches.open(2)) fails e and e.kind is :forbidden
    expect it.urs.send(Server.releases.release(1, it.aare)) fails e and e.kind is :forbidden
    it.staff.send(Server.releases.take_back(2, it.aare))
    for number in 1..=3 {
      expect it.urs.send(Server.batches.open(number)) fails e and e.kind is :not_found
    }

    expect it.staff.send(Server.blends.delete(2)) fails e and e.message.contains("released")
  })
}

test "batches that share a blend don't round the same lot up twice" {
  play(() => {
    staff = signed_in("admin")
    farm = add_farm(staff, "Finca Luz", :peru)
    mixed = staff.send(
      blending(["A", "B", "C"].map(label => of_lot(add_lot(staff, farm, label, 100), 100)))
    )
    thirds = List.filled_by(3, _ => staff.send(blending([of_blend(mixed, 100)])))
    shown = thirds.flat_map(number => staff.send(Server.releases.preview(number, none)).strands)
    for label in ["A", "B", "C"] {
      expect shown.filter(strand => strand.origin.lot?.label == label).sum(it => it.grams) == 100
    }
  })
}

// ## Through the page

test "a buyer's figures, diagram, outline and table all match the batch" with test_tabs {
  play(() => {
    tab = small_factory().urs.open_tab("/batches/2")
    expect tab.texts(css("h1")) == ["Dark couverture B-0002"]
    expect tab.texts(css(".stats dd")) == ["800 g", "62.5%", "1", "2"]
    expect tab.texts(css(".origins li")) == ["Peru 87.5%", "Ghana 12.5%"]
    expect tab.texts(css(".supply text")).join("|")
      == "Finca Luz|300 g|Piura, Peru|37.5%|Finca Luz|200 g|Piura, Peru|25%|"
        + "Unnamed farms|200 g|Peru|25%|Unnamed farms|100 g|Ghana|12.5%"
    expect tab.texts(css(".blend text"))
      == ["Bean blend", "B-0001 · 500 g", "Dark couverture", "B-0002 · 800 g"]
    expect tab.count(css(".diagram .ribbon")) == 7
      and tab.count(css(".diagram .ribbon.pooled")) == 4
    expect tab.texts(css("tbody td")).join("|")
      == "Finca Luz (Piura)|Peru|LUZ-2 (300 g) LUZ-1 (200 g)|500 g|62.5%|"
        + "Unnamed farms|Peru|Not shared|200 g|25%|Unnamed farms|Ghana|Not shared|100 g|12.5%"
    expect tab.texts(css("output")) == ["800 g"]

    tab.hover(css(".supply", showing: "37.5%"))
    expect tab.count(css(".ribbon.followed")) == 3 and tab.count(css(".supply.followed")) == 2

    tab.click("Outline")
    expect tab.texts(css("[role=treeitem]")) == [
      "Dark couverture B-0002 800 g",
      "Bean blend B-0001 500 g",
      "Finca Luz, Piura, Peru 200 g",
      "Unnamed farms, Peru 200 g",
      "Unnamed farms, Ghana 100 g",
      "Finca Luz, Piura, Peru 300 g",
    ]
  })
}

test "a name leaves a buyer's open screen when the farm withdraws it" with test_tabs {
  play(() => {
    it = small_factory()
    tab = it.urs.open_tab("/batches/2")
    it.rosa.send(Server.consent.withdraw(it.aare))
    expect becomes_true(10s, () => not tab.screen().lower_ascii().contains("luz"))
    expect tab.texts(css(".stats dd")) == ["800 g", "0%", "0", "2"]
    for secret in ["El Sol", "SOL-1", "Rio Verde", "RIO-1", "Kofi", "KOF-1", "70%"] {
      expect not tab.received_text().contains(secret)
    }
  })
}

test "a buyer's list has just their own batches, and searches only what they may see"
    with test_tabs {
  play(() => {
    it = small_factory()
    it.staff.send(
      Server.releases.release(it.staff.send(blending([of_lot(it.lot("LUZ-1").id, 5)])), it.zeller)
    )
    it.staff.send(Server.releases.release(1, it.aare))
    tab = it.urs.open_tab("/")
    expect tab.texts(css("article h2")) == ["Dark couverture B-0002", "Bean blend B-0001"]
    expect tab.texts(css("article p"))
      == ["800 g · made Feb 10, 2027", "1’000 g · made Feb 10, 2027"]
    expect tab.texts(css("article li")) == ["Peru 87.5%", "Ghana 12.5%", "Peru 80%", "Ghana 20%"]
    expect tab.texts(css("article small"))
      == ["62.5% from Finca Luz (Piura)", "40% from Finca Luz (Piura)"]

    tab.type("Find a batch", "El Sol")
    expect tab.is_visible("No batch matches that.")
    tab.type("Find a batch", "0001")
    expect tab.count(css("article")) == 1
    tab.click("Bean blend B-0001")
    expect tab.address() == "/batches/1"
  })
}

test "where a pool comes in a view doesn't say when its lots were recorded" {
  play(() => {
    it = small_factory()
    farm = add_farm(it.staff, "Alba", :peru)
    earlier = add_lot(it.staff, farm, "ALB-1", 50)
    named = add_lot(it.staff, it.luz, "LUZ-3", 100)
    later = add_lot(it.staff, farm, "ALB-2", 50)
    for hidden in [earlier, later] {
      mixed = it.staff.send(blending([of_lot(named, 50), of_lot(hidden, 50)]))
      batch = it.staff.send(blending([of_blend(mixed, 100)]))
      it.staff.send(Server.releases.release(batch, it.aare))
      expect describe(it.urs.send(Server.batches.open(batch)).strands)
        == ["LUZ-3 50 via {mixed}", "Peru pool 50 via {mixed}"]
    }
  })
}

test "a batch keeps its whole total, and lists just that buyer's deliveries of it" with test_tabs {
  play(() => {
    it = three_sales()
    for (buyer, buyer_id, number, total, listed) in [
      (copy it.urs, copy it.aare, 1, "90’000 g", "D-0001|Nov 10, 2026|10’000 g"),
      (copy it.urs, copy it.aare, 2, "19’000 g", "D-0002|Dec 31, 2026|9’500 g"),
      (copy it.zoe, copy it.zeller, 2, "19’000 g", "D-0003|Jan 1, 2027|9’500 g"),
    ] {
      preview = it.staff.open_tab("/blends/{number}?buyer={buyer_id}")
      for tab in [buyer.open_tab("/batches/{number}"), preview] {
        expect tab.texts(css(".stats dd"))[0] == total
        expect tab.texts(css("#your-deliveries td")).join("|") == listed
        expect tab.screen().split_text("D-000").list().size == 2
        expect not tab.screen().contains("left") and not tab.screen().contains("71’000")
      }

      expect it.staff.send(Server.releases.preview(number, buyer_id))
        == buyer.send(Server.batches.open(number))
    }
  })
}

test "a gram in a million is never shown as none of a batch, or the rest as all" with test_tabs {
  play(() => {
    it = empty_factory()
    (grove, sol) = (add_farm(it.staff, "Kofi's Grove", :ghana), add_farm(it.staff, "El Sol", :peru))
    _ = it.add_batch([(it.luz, "LUZ-1", 999_999), (grove, "KOF-1", 1)])
    _ = it.add_batch([(sol, "SOL-1", 500)])
    tab = it.urs.open_tab("/batches")
    expect tab.texts(css("article small"))
      == ["All from farms that stay unnamed", ">99.9% from Finca Luz (Piura)"]

    tab.click("Bean blend B-0001")
    expect tab.texts(css(".origins li")) == ["Peru >99.9%", "Ghana <0.1%"]
    expect tab.texts(css(".supply .minor")) == ["Piura, Peru", ">99.9%", "Ghana", "<0.1%"]
    expect tab.texts(css("td:last-child")) == [">99.9%", "<0.1%"]
  })
}
