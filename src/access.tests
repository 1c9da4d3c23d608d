import calls { Seen }
import test_tabs { css }
import server/access_test { Customer }
import server/request_search
import server/scenarios { anonymous }
import server/two_worlds
import ./batches
import ./deliveries
import ./helpers/accounts { id_of, invited, seated, signed_in }
import ./helpers/factories { small_factory }
import ./helpers/records {
  add_buyer, add_farm, add_lot, approve_buyer, blending, delivering, listed_lot, of_blend, of_lot,
}
import ./lots
import ./main { play }
import ./people
import ./releases
import ./statements

// This fails if a user can see or change what's another's, or use what's only for staff. It finds
// each export by itself.
test "each route keeps users apart" with scenarios {
  set_time_limit(5m)
  access_test.run(play, set_up_users, [
    :shared("/_calls/account/join"),
    :shared("/_calls/reset/*"),
    // Every farmer chooses from the whole list of buyers.
    :shared_reply("POST /_calls/consent/offered"),
    :shared_input("POST /_calls/consent/approve", "buyer_id"),
    :shared_input("POST /_calls/consent/withdraw", "buyer_id"),
  ])
}

// This plays a scene twice, changing only a secret, and fails if any route then sends an outsider
// something different.
test "only staff can tell what a member's email address is" with scenarios {
  set_time_limit(5m)
  two_worlds.run(play, worlds => {
    (admin, (bo, _)) = (signed_in("admin"), invited("bo"))
    _ = worlds.secretly_either(
      owner: admin,
      outsiders: [bo, anonymous()],
      () => admin.post_call(Server.people.invite("Ann", "ann@example.com", :member)),
      () => admin.post_call(Server.people.invite("Ann", "amy@example.com", :member)),
    )
  })
}

test "no request breaks a rule, or gets a 500" (seed: request_search.Seed) with scenarios {
  set_time_limit(10m)
  request_search.run(play, seed, set_up_users)
}

test "a farmer or a buyer who goes to a staff screen is told so, and can't act there"
    with scenarios, test_tabs {
  play(() => {
    it = small_factory()
    unused = listed_lot(it.staff, add_lot(it.staff, it.luz, "LUZ-3", 5))
    for outsider in [it.rosa, it.urs] {
      tab = outsider.open_tab("/blends/2")
      expect tab.texts(css("h1")) == ["You don't have permission to do that."]
      expect not tab.received_text().contains("El Sol")
      expect outsider.send(Server.lots.delete(unused.id, Seen.of(unused.details))) fails e
        and e.kind is :forbidden
    }
  })
}

// List what a lower role may use after `except`, so that a route that's added later is refused too.
const only_for_admins = """
  /_calls/people/* except /_calls/people/list /_calls/people/invite_to /_calls/people/withdraw
  /_calls/people/set_disabled
  """

const for_everyone = "/_calls/account/* /_calls/reset/* /_calls/session /_calls/sign_out"

// This is called twice on one server. Each customer is a farmer and the buyer that they approve.
fn set_up_users(name: Str) -> Customer {
  admin = signed_in("admin")
  (farm_id, buyer_id) = (add_farm(admin, "{name} farm", :peru), add_buyer(admin, "{name} shop"))
  farmer = seated(admin, name, :farm(farm_id))
  buyer = seated(admin, "buyer-{name}", :buyer(buyer_id))
  approve_buyer(farmer, buyer_id)
  lot_id = add_lot(admin, farm_id, "{name} lot", 9)
  first = admin.send(blending([of_lot(lot_id, 4)], "{name} blend"))
  batch = admin.send(blending([of_lot(lot_id, 1), of_blend(first, 2)], "{name} batch"))
  admin.send(Server.releases.release(batch, buyer_id))
  _ = admin.send(delivering(batch, buyer_id, 1))
  _ = buyer.send(Server.batches.open(batch))
  _ = buyer.send(Server.statements.open(none, none))

  (signed_out, _) = invited("old-{name}")
  expect signed_out.post("/_calls/sign_out", "").status() == 204
  (clerk, clerk_id) = invited("clerk-{name}", :admin)
  admin.send(Server.people.set_role(clerk_id, :staff))
  (leaver, leaver_id) = invited("left-{name}", :staff)

  // These only work once, so they come last.
  admin.send(Server.deliveries.cancel(admin.send(delivering(batch, buyer_id, 1))))
  spare = listed_lot(admin, add_lot(admin, farm_id, "{name} spare", 1))
  admin.send(Server.lots.delete(spare.id, Seen.of(spare.details)))
  admin.send(Server.people.invite_to(:farm(farm_id), name, "typo-{name}@example.com"))
  admin.send(Server.people.withdraw(id_of(admin, "typo-{name}")))

  Customer {
    people: [farmer, copy buyer],
    staff: [copy admin, copy clerk],  // They may see every user's data.
    staff_only: [
      "/_calls/people/*", "/_calls/buyers/*", "/_calls/farms/*", "/_calls/lots/*",
      "/_calls/blends/*", "/_calls/releases/*", "/_calls/deliveries/*",
      "/_calls/statements/preview", "/_calls/whereabouts/*",
    ],
    refused: [
      (signed_out, "/_calls/account/me"),
      (clerk, only_for_admins),
      (buyer, "/_calls/* except /_calls/batches/* /_calls/statements/open {for_everyone}"),
    ],
    leavers: [(leaver, admin.new_call(Server.people.set_disabled(leaver_id, true)))],
  }
}
