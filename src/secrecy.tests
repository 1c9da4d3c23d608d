// The proofs cover a buyer's views. These cover every route, by playing a scene twice with a
// different secret, and comparing all that an outsider is then sent.
import calls { Edit }
import server/scenarios { Reply, anonymous }
import server/two_worlds
import ./account
import ./blends { BlendDetails }
import ./consent
import ./farms { FarmDetails }
import ./helpers/accounts { seated }
import ./helpers/factories { Factory, mix_up, small_factory }
import ./helpers/records { add_farm, add_lot, blending, correcting, delivering, of_blend, of_lot }
import ./main { play }
import ./my_farm
import ./statements

// Puts `text` in each place where someone could type Finca Luz's name.
fn write_secrets(it: Factory, text: Str) -> Reply {
  farm = FarmDetails { name: "Finca Luz", region: "Piura", country: :peru }
  renamed = FarmDetails { ..farm, name: text, region: text }
  _ = it.staff.send(Server.farms.update(it.luz, Edit.of(farm, renamed)))
  _ = it.rosa.send(Server.my_farm.set_story(Edit.of(Story(""), Story(text))))
  _ = it.staff.send(correcting(it.lot("LUZ-1"), label: text))

  blend = BlendDetails { name: "Finca Luz 70%", product: :dark }
  it.staff.post_call(Server.blends.update(2, Edit.of(blend, BlendDetails { ..blend, name: text })))
}

test "nothing that names a farm reaches another farmer, or a buyer who isn't approved now"
    with scenarios {
  set_time_limit(5m)
  two_worlds.run(play, worlds => {
    it = small_factory()
    neighbor = seated(it.staff, "ines", :farm(add_farm(it.staff, "Las Lomas", :peru)))
    for id in [copy it.aare, copy it.zeller] { _ = it.staff.send(delivering(2, id, 80)) }
    it.rosa.send(Server.consent.withdraw(it.aare))
    reply = worlds.secretly_either(
      owner: it.staff,
      outsiders: [it.urs, it.zoe, neighbor, anonymous()],
      () => write_secrets(it, "Alba"),
      () => write_secrets(it, "Zarzamora"),
    )

    expect reply.status() == 200
    for buyer in [it.urs, it.zoe] {
      expect buyer.send(Server.batches.open(2)).grams == 800
      expect buyer.send(Server.statements.open(none, none)).grams == 80
    }
  })
}

// A farmer at this address joins Finca Luz, and makes a choice.
fn join_and_choose(it: Factory, mailbox: Str) -> Reply {
  farmer = seated(it.staff, mailbox, :farm(it.luz), called: "Rosa")
  farmer.post_call(Server.consent.withdraw(it.aare))
}

// The outsiders try the scene's own passwords, and so would sign in as the farmer. That route is
// left out of their tries, and they send it a wrong password here instead.
test "a farmer's address reaches no buyer, visitor or other farm" with scenarios {
  set_time_limit(5m)
  two_worlds.run(play, except: ["POST /_calls/account/sign_in"], worlds => {
    it = mix_up()
    reply = worlds.secretly_either(
      owner: it.rosa,
      outsiders: [it.kofi, it.urs, it.zoe, anonymous()],
      () => join_and_choose(it, "ann"),
      () => join_and_choose(it, "amy"),
    )

    expect reply.status() == 200
    expect anonymous().send(Server.account.sign_in("ann@example.com", "a-wrong-one")) fails e
      and e.message == "Those details don't match an account."
  })
}

test "a buyer can't tell how many farms or lots are in a pool" with scenarios {
  set_time_limit(5m)
  two_worlds.run(play, worlds => {
    it = small_factory()
    (alba, lomas) = (add_farm(it.staff, "Alba", :peru), add_farm(it.staff, "Las Lomas", :peru))
    lots = [(copy alba, "A-1"), (alba, "A-2"), (lomas, "L-1")].map(
      ((farm_id, label)) => add_lot(it.staff, farm_id, label, 90)
    )
    _ = worlds.secretly_either(
      owner: it.staff,
      outsiders: [it.urs],
      () => it.staff.post_call(blending([of_lot(lots[0], 90)])),
      () => it.staff.post_call(blending(lots.map(id => of_lot(id, 30)))),
    )

    batch = it.staff.send(blending([of_blend(3, 50), of_lot(it.lot("LUZ-1").id, 20)]))
    for number in [3, batch] { it.staff.send(Server.releases.release(number, it.aare)) }
    expect it.urs.send(Server.batches.open(batch)).strands.map(strand => strand.grams) == [50, 20]

    _ = it.staff.send(delivering(3, it.aare, 31))
    expect it.urs.send(Server.statements.open(none, none)).strands.map(strand => strand.grams)
      == [31]
  })
}

// The two deliveries also leave different weights of a batch that Aare can open.
test "no route tells a buyer another's delivery, or what's left of a batch" with scenarios {
  set_time_limit(5m)
  two_worlds.run(play, worlds => {
    it = small_factory()
    _ = it.staff.send(delivering(2, it.aare, 100))
    reply = worlds.secretly_either(
      owner: it.staff,
      outsiders: [it.urs, anonymous()],
      () => it.staff.post_call(delivering(2, it.zeller, 200, on: "2027-02-11")),
      () => it.staff.post_call(delivering(1, it.zeller, 300, on: "2027-02-12")),
    )

    expect reply.status() == 200
    expect it.urs.send(Server.batches.open(2)).deliveries.map(note => note.number) == [1]
    expect it.urs.send(Server.statements.open(none, none)).grams == 100
  })
}

// Either way, Zeller gets 500 g of Finca Luz's cocoa, in deliveries of different sizes and dates.
test "no route tells a farmer more of the deliveries than each buyer's total" with scenarios {
  set_time_limit(5m)
  two_worlds.run(play, worlds => {
    it = small_factory()
    _ = worlds.secretly_either(
      owner: it.staff,
      outsiders: [it.rosa],
      () => it.staff.post_call(delivering(2, it.zeller, 800, on: "2027-02-11")),
      () => {
        _ = it.staff.send(delivering(2, it.zeller, 80, on: "2027-02-12"))
        it.staff.post_call(delivering(2, it.zeller, 720, on: "2027-02-13"))
      },
    )

    expect it.rosa.send(Server.consent.offered()).map(buyer => buyer.delivered_grams) == [0, 500]
  })
}
