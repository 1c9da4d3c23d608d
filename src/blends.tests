import calls { Seen }
import tasks
import test_tabs { BrowserTab, css }
import server/scenarios { TestClient, kill, start, wait }
import ./farms { FarmDetails }
import ./helpers/accounts { signed_in }
import ./helpers/factories { small_factory }
import ./helpers/records {
  add_farm, add_line_of_blends, add_lot, blending, correcting, day, listed_lot, of_blend, of_lot,
}
import ./lots
import ./main { play }

with scenarios

// Returns a member of staff, and the id of the lot LUZ-1, which weighs 1,000 g.
fn staff_and_lot() -> (TestClient, Text) {
  staff = signed_in("admin")
  lot = add_lot(staff, add_farm(staff, "Finca Luz", :peru), "LUZ-1", 1_000)
  (staff, lot)
}

test "a lot or a blend supplies all that it weighs, and not a gram more" {
  play(() => {
    (staff, lot) = staff_and_lot()
    first = staff.send(blending([of_lot(lot, 600)]))
    expect staff.send(blending([of_lot(lot, 401)])) fails e
      and e.message == "Only 400 g of LUZ-1 is left."
    expect staff.send(blending([of_lot(lot, 300), of_lot(lot, 300)])) fails e
      and e.message == "LUZ-1 is listed twice."
    _ = staff.send(blending([of_lot(lot, 400), of_blend(first, 599)]))
    expect staff.send(blending([of_blend(first, 2)])) fails e
      and e.message == "Only 1 g of B-0001 is left."
    expect staff.send(Server.blends.list()).map(it => (it.grams, it.left)) == [(999, 999), (600, 1)]
  })
}

test "a blend is dated between its ingredients and today" {
  play(() => {
    (staff, lot) = staff_and_lot()
    expect staff.send(blending([of_lot(lot, 1)], on: "2027-01-31")) fails e
      and e.message.contains("older than LUZ-1")
    expect staff.send(blending([of_lot(lot, 1)], on: "2027-03-02")) fails e
      and e.message.contains("future")
    _ = staff.send(blending([of_lot(lot, 1)], on: "2027-02-01"))
  })
}

test "deleting a blend puts its cocoa back, and its number isn't reused" {
  play(() => {
    (staff, lot) = staff_and_lot()
    first = staff.send(blending([of_lot(lot, 600)]))
    second = staff.send(blending([of_blend(first, 1)]))
    expect staff.send(Server.blends.delete(first)) fails e and e.message.contains("in a later one")
    staff.send(Server.blends.delete(second))
    staff.send(Server.blends.delete(first))
    expect staff.send(blending([of_blend(first, 1)])) fails e and e.kind is :not_found
    expect staff.send(blending([of_lot(lot, 1_000)])) == 3
  })
}

test "a lot that's in a blend keeps its date, and can't shrink below what was taken" {
  play(() => {
    (staff, lot) = staff_and_lot()
    _ = staff.send(blending([of_lot(lot, 600)]))
    seen = listed_lot(staff, lot)
    for correction in [correcting(seen, grams: 599), correcting(seen, on: "2027-02-20")] {
      expect staff.send(correction) fails e and e.kind is :invalid
    }

    expect staff.send(Server.lots.delete(lot, Seen.of(seen.details))) fails e and e.kind is :invalid
    _ = staff.send(correcting(seen, grams: 600))
    expect listed_lot(staff, lot).left == 0
  })
}

test "a blend that's too heavy, too deep or too tangled is refused in words" {
  set_time_limit(2m)
  play(() => {
    (staff, lot) = staff_and_lot()
    huge = add_lot(staff, listed_lot(staff, lot).details.farm_id, "LUZ-2", 1_000_000_000)
    expect staff.send(blending([of_lot(lot, 1), of_lot(huge, 1_000_000_000)])) fails e
      and e.message.contains("at most")

    deepest = add_line_of_blends(staff, lot, 1, count: 25)
    expect staff.send(blending([of_blend(deepest, 1)])) fails e
      and e.message.contains("too many blends")

    var tangled = staff.send(blending([of_lot(huge, 1 << 20)]))
    for _ in 0..10 { tangled = double_routes(staff, tangled) }
    expect double_routes(staff, tangled) fails e and e.message.contains("too many routes")
  })
}

fn double_routes(staff: TestClient, number: Int) -> Int {
  half = staff.send(blending([of_blend(number, 1 << 19)]))
  staff.send(blending([of_blend(number, 1 << 19), of_blend(half, 1 << 19)]))
}

test "five blends race for a lot that's enough for three, and three are made" {
  play(() => {
    simulate(only: [], () => {
      (staff, lot) = staff_and_lot()
      replies = tasks.map_index(5, _ => staff.post_call(blending([of_lot(lot, 300)])))
      expect replies.count(reply => reply.status() == 200) == 3
      expect listed_lot(staff, lot).left == 100
    })
  })
}

test "a blend takes its cocoa once, through crashes, disk faults and a restart" {
  play(() => {
    (staff, lot) = staff_and_lot()
    same_call = staff.with_header("idempotency-key", "first-blend")
    _ = simulate(() => same_call.post_call(blending([of_lot(lot, 300)])))
    _ = same_call.send(blending([of_lot(lot, 300)]))
    kill()
    start([])
    expect listed_lot(staff, lot).left == 700
    expect staff.send(Server.blends.list()).map(blend => blend.left) == [300]
  })
}

// ## Through the page

test "staff record a blend, rename it and delete it" with test_tabs {
  play(() => {
    (staff, lot) = staff_and_lot()
    _ = staff.send(blending([of_lot(lot, 600)]))
    tab = staff.open_tab("/")
    tab.click("Record a blend")
    tab.type("Name", "Grand cru")
    tab.click("Record blend")
    expect tab.is_visible("A blend takes from 1 to 100 ingredients.")
    for search in ["luz", "house"] {
      tab.type("Add a lot or a blend", search)
      tab.press("enter")
    }

    tab.click("Use all of LUZ-1")
    tab.type("Grams of B-0001", "601")
    expect tab.is_visible("Only 600 g is left.")
    tab.type("Grams of B-0001", "150")
    expect tab.texts(css("output")) == ["550 g"]
    tab.click("Record blend")
    expect tab.address() == "/blends/2"
    expect tab.texts(css("#made-from .number")) == ["400 g", "150 g"]

    tab.click("B-0001")
    expect tab.texts(css("#used-in a")) == ["B-0002"]
      and tab.texts(css("#used-in .number")) == ["150 g"]
    tab.click("Blends")
    expect tab.texts(css("tbody .stock")) == ["550 g", "450 g"]
    tab.click("B-0002")
    tab.click("Edit")
    tab.type("Name", "Premier cru")
    tab.click("Save")
    expect tab.texts(css("h1")) == ["Premier cru"]
    tab.click("Delete")
    tab.click("Delete blend")
    expect tab.texts(css("tbody .stock")) == ["600 g"]
  })
}

test "a blend of 101 lots is refused, and one of 100 is recorded" with test_tabs {
  set_time_limit(3m)
  play(() => {
    staff = signed_in("admin")
    luz = add_farm(staff, "Finca Luz", :peru)
    labels = List.filled_by(101, n => Text("L-{n}"))
    for label in labels { _ = add_lot(staff, luz, label, 10) }
    tab = staff.open_tab("/blends/new")
    tab.type("Name", "Grand cru")
    for label in labels {
      tab.type("Add a lot or a blend", label)
      tab.press("enter")
      tab.click("Use all of {label}")
    }

    tab.click("Record blend")
    expect tab.is_visible("A blend takes from 1 to 100 ingredients.")
    expect staff.send(Server.blends.list()).is_empty()

    tab.click("Remove L-100")
    tab.click("Record blend")
    expect staff.send(Server.blends.list()).map(blend => blend.grams) == [1_000]
  })
}

test "whoever is overtaken for a lot is told what's left of it" with test_tabs {
  play(() => {
    (staff, lot) = staff_and_lot()
    tab = staff.open_tab("/blends/new")
    tab.type("Name", "Grand cru")
    tab.type("Add a lot or a blend", "luz")
    tab.press("enter")
    tab.click("Use all of LUZ-1")
    tab.set_network(:late_request(2s))
    tab.click("Record blend")
    _ = staff.send(blending([of_lot(lot, 600)]))
    wait(10s)
    expect tab.is_visible("Only 400 g of LUZ-1 is left.")

    tab.type("Grams of LUZ-1", "100")
    tab.set_network(:lost_reply(1))
    tab.click("Record blend")
    wait(45s)
    expect tab.address() == "/blends/2" and listed_lot(staff, lot).left == 300
  })
}

test "the list of lots and the blend's picker show only what's left" with test_tabs {
  play(() => {
    tab = small_factory().staff.open_tab("/lots")
    expect tab.is_visible("600 g of cocoa is waiting to be blended.")
    expect tab.texts(css("tbody .stock")) == ["0 g", "0 g", "0 g", "0 g", "600 g"]
    tab.visit("/blends/new")
    tab.type("Add a lot or a blend", "-")
    expect tab.texts(css("[role=option] strong")) == ["LUZ-1", "B-0001", "B-0002"]
    expect tab.texts(css("[role=option] .number")) == ["600 g", "500 g", "800 g"]
  })
}

test "the form for a blend shows a lot as it is now, once a colleague has corrected it"
    with test_tabs {
  play(() => {
    (staff, lot) = staff_and_lot()
    tab = staff.open_tab("/blends/new")
    tab.type("Add a lot or a blend", "luz")
    tab.press("enter")

    kofi = add_farm(staff, "Kofi", :ghana)
    _ = staff.send(correcting(listed_lot(staff, lot), farm_id: kofi, label: "KOF-1"))
    wait(10s)
    expect tab.texts(css(".line p")) == ["KOF-1 Kofi (Lowlands)"]
  })
}

// Returns a tab whose form has the first three things in stock.
fn filled_form(staff: TestClient) -> BrowserTab {
  tab = staff.open_tab("/blends/new")
  for _ in 0..3 {
    tab.type("Add a lot or a blend", "-")
    tab.press("enter")
  }

  tab
}

test "after any correction, an open form for a blend reads just as a new one does" with test_tabs {
  play(() => {
    it = small_factory()
    spare = add_lot(it.staff, it.luz, "LUZ-3", 70)
    tab = filled_form(it.staff)
    before = tab.texts(css(".line"))

    lot = listed_lot(it.staff, spare)
    farm = FarmDetails { name: "Finca Luz", region: "Piura", country: :peru }
    blend = BlendDetails { name: "El Sol and friends", product: :beans }
    match each("weight", "label", "farm", "farm's name", "blend's name") {
      "weight" => _ = it.staff.send(correcting(lot, grams: 60))
      "label" => _ = it.staff.send(correcting(lot, label: "LUZ-9"))
      "farm" => _ = it.staff.send(correcting(lot, farm_id: it.ama))
      "farm's name" => _ = it.staff.send(Server.farms.update(it.luz, Edit.of(farm, FarmDetails {
        ..farm,
        name: "Alba",
      })))
      else => _ = it.staff.send(Server.blends.update(1, Edit.of(blend, BlendDetails {
        ..blend,
        name: "Alba",
      })))
    }

    wait(10s)
    expect tab.texts(css(".line")) != before
    expect tab.texts(css(".line")) == filled_form(signed_in("admin")).texts(css(".line"))
  })
}

test "a line of the form says so if its lot is used up or deleted" with test_tabs {
  play(() => {
    it = small_factory()
    spare = listed_lot(it.staff, add_lot(it.staff, it.luz, "LUZ-3", 70))
    tab = filled_form(it.staff)
    _ = it.staff.send(blending([of_lot(it.lot("LUZ-1").id, 600)]))
    it.staff.send(Server.lots.delete(spare.id, Seen.of(spare.details)))
    wait(10s)
    expect tab.texts(css(".line strong")) == ["LUZ-1", "Deleted ingredient", "B-0001"]
    expect tab.texts(css(".line small")) == ["0 g in stock", "0 g in stock", "500 g in stock"]
  })
}

test "a recipe is still there after going to look at the lots" with test_tabs {
  play(() => {
    (staff, _) = staff_and_lot()
    tab = staff.open_tab("/blends/new")
    tab.type("Add a lot or a blend", "luz")
    tab.press("enter")
    tab.type("Grams of LUZ-1", "100")
    tab.click("Lots")
    tab.back()
    expect tab.texts(css(".line strong")) == ["LUZ-1"] and tab.value("Grams of LUZ-1") == "100"
  })
}

// Fills in every part of the form, and none with what it starts with.
fn finished_form(staff: TestClient) -> BrowserTab {
  tab = filled_form(staff)
  tab.click("Remove B-0002")
  tab.type("Name", "Grand cru")
  tab.type("Product", "Cocoa mass")
  tab.type("Made on", "2027-02-20")
  tab.click("Use all of LUZ-1")
  tab.type("Grams of B-0001", "150")
  tab
}

test "however the form for a blend is left, it comes back whole and is recorded once"
    with test_tabs {
  play(() => {
    staff = small_factory().staff
    var tab = finished_form(staff)
    match each("back", "link", "reload", "new tab") {
      "back" => {
        tab.click("Lots")
        tab.back()
      }
      "link" => {
        tab.click("Blends")
        tab.click("Record a blend")
      }
      "reload" => tab.reload()
      else => {
        tab.close()
        tab = staff.open_tab("/blends/new")
      }
    }

    tab.click("Record blend")
    expect tab.address() == "/blends/3"
    record = staff.send(Server.blends.one(3))
    expect record.blend.details == BlendDetails { name: "Grand cru", product: :mass }
    expect record.blend.made_on == day("2027-02-20")
    expect record.made_from.map(it => (it.other.code, it.grams))
      == [("LUZ-1", 600), ("B-0001", 150)]

    tab.visit("/blends/new")
    expect tab.count(css(".line")) == 0 and tab.value("Name") == ""
  })
}

test "a blend that's canceled doesn't come back" with test_tabs {
  play(() => {
    tab = finished_form(small_factory().staff)
    tab.click("Cancel")
    tab.click("Record a blend")
    expect tab.count(css(".line")) == 0 and tab.value("Name") == ""
  })
}

test "a blend whose reply is lost isn't recorded again from its draft" with test_tabs {
  play(() => {
    staff = small_factory().staff
    tab = finished_form(staff)
    tab.type("Grams of LUZ-1", "100")
    tab.set_network(:lost_reply(100))
    tab.click("Record blend")
    wait(1m)
    tab.set_network(:ok)
    tab.reload()
    expect tab.count(css(".line")) == 0
    tab.click("Record blend")
    expect staff.send(Server.blends.list()).size == 3
  })
}

test "the list of blends can be searched for a product, as it's written there" with test_tabs {
  play(() => {
    tab = small_factory().staff.open_tab("/blends")
    tab.type("Search", "couverture")
    wait(1s)
    expect tab.texts(css("tbody a")) == ["B-0002"]
  })
}
