// Moving a lot to its true farm, after it has been blended and released.
import tasks
import test_tabs { BrowserTab, css }
import server/scenarios { TestClient, becomes_true, kill, start, wait }
import ./batches
import ./blends
import ./helpers/factories { mix_up }
import ./helpers/records { add_farm, add_lot, blending, correcting, listed_lot, of_lot }
import ./helpers/strands { describe }
import ./main { play }

with scenarios, test_tabs

// Returns a line for each lot or pool that a buyer sees in B-0002.
fn batch_of(buyer: TestClient) -> List<Text> {
  batch = buyer.send(Server.batches.open(2))
  describe(batch.strands, batch.farms)
}

test "a released batch shows a moved lot as its true farm's, even after a restart" {
  play(() => {
    it = mix_up()
    _ = it.staff.send(correcting(it.lot("AMA-7"), farm_id: it.ama))
    if each(false, true) {
      kill()
      start([])
    }

    expect batch_of(it.urs) == ["Ghana pool 6000 via 1", "Finca Luz LUZ-1 4000 via 1"]
    expect batch_of(it.zoe) == ["Ama Farm AMA-7 6000 via 1", "Peru pool 4000 via 1"]
    expect it.staff.send(Server.blends.one(1)).blend.left == 90_000

    tab = it.urs.open_tab("/batches")
    tab.visit("/batches/2")
    expect tab.received_text().contains("LUZ-1")
    for secret in ["AMA-7", "Ama Farm"] { expect not tab.received_text().contains(secret) }
  })
}

test "a buyer's open screen follows a move" {
  play(() => {
    it = mix_up()
    tab = it.urs.open_tab("/batches/2")
    expect tab.screen().contains("AMA-7") and not tab.screen().contains("Ghana")
    _ = it.staff.send(correcting(it.lot("AMA-7"), farm_id: it.ama))
    expect becomes_true(3s, () => tab.screen().contains("Ghana"))
    expect not tab.screen().contains("AMA-7") and not tab.screen().contains("Ama Farm")
  })
}

test "both farms' pages follow a move, and the lot can be moved back" {
  play(() => {
    it = mix_up()
    (rosa, kofi) = (it.rosa.open_tab("/", browser: "rosa"), it.kofi.open_tab("/", browser: "kofi"))
    expect kofi.texts(css("#buyers small")) == List.filled(2, "Bern · has none of your cocoa")

    _ = it.staff.send(correcting(it.lot("AMA-7"), farm_id: it.ama))
    expect becomes_true(3s, () => kofi.is_visible("AMA-7") and not rosa.is_visible("AMA-7"))
    expect rosa.texts(css("tbody td")) == ["LUZ-1", "Feb 1, 2027", "40’000 g", "40’000 g"]
    expect kofi.texts(css("tbody td")) == ["AMA-7", "Feb 1, 2027", "60’000 g", "60’000 g"]
    expect kofi.texts(css("#buyers small")) == List.filled(2, "Bern · has your cocoa in 1 batch")
    expect rosa.texts(css("#history p")) == ["Shown to Aare (Bern)"]
    expect kofi.texts(css("#history p")) == ["Shown to Zeller (Bern)"]

    _ = it.staff.send(correcting(it.lot("AMA-7"), farm_id: it.luz))
    expect batch_of(it.urs) == ["Finca Luz AMA-7 6000 via 1", "Finca Luz LUZ-1 4000 via 1"]
    expect batch_of(it.zoe) == ["Peru pool 10000 via 1"]
  })
}

test "a move is refused whole with a new date or too low a weight, or if it isn't by staff" {
  play(() => {
    it = mix_up()
    seen = it.lot("AMA-7")
    expect it.staff.send(correcting(seen, farm_id: it.ama, on: "2027-01-31")) fails e
      and e.message == "This lot is in a blend, so its date can't change."
    expect it.staff.send(correcting(seen, farm_id: it.ama, grams: 59_999)) fails e
      and e.message == "Blends have already taken 60’000 g of this lot."
    for outsider in [it.rosa, it.kofi, it.urs] {
      expect outsider.send(correcting(seen, farm_id: it.ama)) fails e and e.kind is :forbidden
    }

    expect it.lot("AMA-7") == seen
  })
}

test "if two staff move a lot while a third blends it, one move wins and the blend is made" {
  play(() => {
    it = mix_up()
    (spare, alba) = (add_lot(it.staff, it.luz, "AMA-9", 500), add_farm(it.staff, "Alba", :togo))
    _ = it.staff.send(blending([of_lot(spare, 100)]))
    moves = [copy it.ama, copy alba].map(id => correcting(it.lot("AMA-9"), farm_id: id))
    replies = simulate(only: [], () => tasks.map_index(3, i => if i < 2 {
      it.staff.post_call(moves[i])
    } else {
      it.staff.post_call(blending([of_lot(spare, 300)]))
    }))

    expect replies.count(reply => reply.status() == 200) == 2 and replies[2].status() == 200
    lot = listed_lot(it.staff, spare)
    expect lot.details.farm_id == if replies[0].status() == 200 { it.ama } else { alba }
    expect lot.left == 100
  })
}

// ## Through the page

// Returns a tab with the form for this lot, where Ama Farm has been chosen.
fn choosing_ama(staff: TestClient, label: Str) -> BrowserTab {
  tab = staff.open_tab("/lots")
  tab.click("Manage {label}")
  tab.click("Edit")
  tab.type("From farm", "ama")
  tab.click("Ama Farm (Ashanti)")
  tab
}

test "staff are asked before a blended lot moves, and nothing is saved unless they agree" {
  play(() => {
    it = mix_up()
    seen = it.lot("AMA-7").details
    tab = choosing_ama(it.staff, "AMA-7")
    tab.type("Lot label", "AMA-8")
    tab.click("Save")
    expect tab.is_visible("Move AMA-7 from Finca Luz (Piura) to Ama Farm (Ashanti)?")
    expect tab.screen().contains("released batches will change too")
    if each(true, false) { tab.click("Cancel") } else { tab.press("escape") }
    expect it.lot("AMA-7").details == seen

    tab.click("Save")
    tab.click("Move lot")
    expect tab.texts(css("tbody tr:last-child td"))[..3] == ["AMA-8", "Ama Farm (Ashanti)", "Ghana"]
    expect batch_of(it.zoe) == ["Ama Farm AMA-8 6000 via 1", "Peru pool 4000 via 1"]
    expect not tab.is_visible("Edit lot")
  })
}

test "they aren't asked if the lot is unused, or keeps its farm" {
  play(() => {
    it = mix_up()
    spare = add_lot(it.staff, it.luz, "AMA-9", 500)
    tab = choosing_ama(it.staff, "AMA-9")
    tab.click("Save")
    expect listed_lot(it.staff, spare).details.farm_id == it.ama

    ama_7 = it.lot("AMA-7").id
    tab.click("Manage AMA-7")
    tab.click("Edit")
    tab.type("Lot label", "AMA-8")
    tab.click("Save")
    expect listed_lot(it.staff, ama_7).details.label == "AMA-8"
  })
}

test "a move that's confirmed and then refused says why, and the form stays" {
  play(() => {
    it = mix_up()
    tab = choosing_ama(it.staff, "AMA-7")
    tab.type("Weight in grams", "59999")
    tab.click("Save")
    tab.click("Move lot")
    expect tab.is_visible("Blends have already taken 60’000 g of this lot.")
    expect tab.value("Weight in grams") == "59999"
    expect it.lot("AMA-7").details.farm_id == it.luz
  })
}

test "a yes doesn't cover a lot that a colleague has moved since the question was asked" {
  play(() => {
    it = mix_up()
    tab = choosing_ama(it.staff, "AMA-7")
    tab.click("Save")
    alba = add_farm(it.staff, "Alba", :togo)
    _ = it.staff.send(correcting(it.lot("AMA-7"), farm_id: alba))
    wait(5s)
    tab.click("Move lot")
    expect it.lot("AMA-7").details.farm_id == alba
  })
}

test "if a colleague blends the lot just before it moves, staff are still asked first" {
  play(() => {
    it = mix_up()
    spare = add_lot(it.staff, it.luz, "AMA-9", 500)
    tab = choosing_ama(it.staff, "AMA-9")
    tab.set_network(:late_request(2s))
    tab.click("Save")
    _ = it.staff.send(blending([of_lot(spare, 100)]))
    wait(10s)
    expect listed_lot(it.staff, spare).details.farm_id == it.luz
    expect tab.is_visible("This lot has just gone into a blend. Save again to confirm the move.")

    tab.set_network(:ok)
    tab.click("Save")
    tab.click("Move lot")
    expect listed_lot(it.staff, spare).details.farm_id == it.ama
  })
}
