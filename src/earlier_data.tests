// Scenes on a store that the build at commit f8f6482 saved, through its own routes. It has:
//
// - Finca Luz's lots OLD-1 of 1,000 g and OLD-2 of 200 g, both received on 8 January 0027.
// - B-0001, which is 500 g of OLD-1 with that same date, and is released to Aare.
// - Two farmers called Rosa. The one at rosa@example.com approved Aare, and then the one at
//   other@example.com hid the farm again, and was disabled.
import calls { Edit }
import test_tabs { css }
import server/scenarios { TestClient, anonymous, checkpoint }
import ./batches
import ./blends { BlendDetails }
import ./buyers
import ./helpers/accounts { follow_link, seated }
import ./helpers/records {
  add_farm, blending, day, delivering, left_of_blends, listed_lot, of_blend, of_lot, too_early,
}
import ./helpers/screens { choosers }
import ./lots { LotDetails }
import ./main { play_with_files }
import ./releases
import ./reset
import ./statements

with scenarios, test_tabs

const first_file: [u8] = embed "earlier_data/state.0"
const second_file: [u8] = embed "earlier_data/state.1"

fn play_on_earlier_data(scene: fn()) {
  play_with_files([("data/state.0", first_file), ("data/state.1", second_file)], scene)
}

// A scene can't check a password that was hashed outside it, so they choose a new one.
fn returning(name: Str) -> TestClient {
  since = checkpoint()
  anonymous().send(Server.reset.send_link("{name}@example.com"))
  follow_link(name, since)
}

test "lots and blends from the year 27 still open with that date" {
  play_on_earlier_data(() => {
    tab = returning("admin").open_tab("/lots")
    expect tab.texts(css("tbody tr:last-child td"))[..6]
      == ["OLD-1", "Finca Luz (Piura)", "Peru", "Jan 8, 27", "1’000 g", "500 g"]
    tab.visit("/blends/1")
    expect tab.is_visible("B-0001 · Bean blend · made Jan 8, 27")
  })
}

test "such a lot can be corrected and blended, but no new date can be that early" {
  play_on_earlier_data(() => {
    staff = returning("admin")
    ama = add_farm(staff, "Ama Farm", :ghana)
    lot = copy staff.send(Server.lots.list())[1]
    corrected = LotDetails { ..lot.details, label: "AMA-1", farm_id: ama }
    _ = staff.send(Server.lots.update(lot.id, Edit.of(lot.details, corrected)))
    expect listed_lot(staff, lot.id).details == corrected
    expect corrected.received_on == day("0027-01-08")

    blend = BlendDetails { name: "Old blend", product: :beans }
    _ = staff.send(Server.blends.update(1, Edit.of(blend, BlendDetails { ..blend, name: "Ama" })))

    recipe = [of_lot(lot.id, 500), of_blend(1, 100)]
    expect staff.send(blending(recipe, on: "0027-01-09")) fails e and e.message == too_early
    expect staff.send(blending(recipe, on: "2027-03-01")) == 2
  })
}

test "an unused one keeps its date through a correction, or gets one from 2000 on" {
  play_on_earlier_data(() => {
    staff = returning("admin")
    tab = staff.open_tab("/lots")
    tab.click("Manage OLD-2")
    tab.click("Edit")
    tab.type("Weight in grams", "250")
    tab.click("Save")
    expect tab.texts(css("tbody td"))[3..5] == ["Jan 8, 27", "250 g"]

    tab.click("Manage OLD-2")
    tab.click("Edit")
    tab.type("Received on", "0027-01-09")
    tab.click("Save")
    expect tab.is_visible(too_early)
    tab.type("Received on", "2027-01-08")
    tab.click("Save")
    expect tab.texts(css("tbody td"))[3..5] == ["Jan 8, 2027", "250 g"]
  })
}

test "choices that were saved with no address show it too" {
  play_on_earlier_data(() => {
    tab = returning("rosa").open_tab("/")
    expect choosers(tab) == ["Rosa (other@example.com)", "Rosa (rosa@example.com)"]
    expect tab.is_visible("Who can choose: Rosa (rosa@example.com).")
  })
}

test "a blend from the year 27 can be delivered, with a date from 2000 on" {
  play_on_earlier_data(() => {
    staff = returning("admin")
    aare = copy staff.send(Server.buyers.list())[0].id
    expect staff.send(delivering(1, aare, 100, on: "0027-01-09")) fails e and e.message == too_early
    expect staff.send(delivering(1, aare, 100, on: "2000-01-01")) == 1
  })
}

// The build at commit 4296549, which had no deliveries, saved this second store. B-0001 has 600 g
// from Peru and 200 g from Ghana, and is released to Aare and to Zeller.
const released_first: [u8] = embed "earlier_data/released/state.0"
const released_second: [u8] = embed "earlier_data/released/state.1"

test "releases that were saved before deliveries still open, and have used no stock" {
  play_with_files([("data/state.0", released_first), ("data/state.1", released_second)], () => {
    staff = returning("admin")
    ids = staff.send(Server.buyers.list()).map(buyer => buyer.id)
    (aare, zeller) = (copy ids[0], copy ids[1])
    for buyer in [seated(staff, "urs", :buyer(aare)), seated(staff, "zoe", :buyer(zeller))] {
      expect buyer.send(Server.batches.open(1)).strands.map(it => it.grams) == [600, 200]
      expect buyer.send(Server.statements.open(day("2000-01-01"), none)).deliveries.is_empty()
    }

    expect left_of_blends(staff) == [800]
    expect staff.send(delivering(1, aare, 300)) == 1
    expect left_of_blends(staff) == [500]
    expect staff.send(Server.statements.preview(aare, none, none)).strands.map(it => it.grams)
      == [225, 75]
    staff.send(Server.releases.take_back(1, zeller))
    expect staff.send(Server.releases.take_back(1, aare)) fails e and e.kind is :invalid
    expect staff.send(Server.releases.recipients(1)) == [aare]
  })
}
