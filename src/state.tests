// These tests break each rule in `State.rules` on purpose. The mutations never do, so nothing else
// would notice if a rule were weakened or removed.
import ./helpers/records { day }

const staff = Role.staff.rank()

// Rosa farms at Finca Luz, which has sent a lot of 100 g. Blend 1 has 60 g of that.
// She has approved the buyer Aare, which has that blend, but not Zeller.
fn sample_state() -> State {
  var db = State {}
  db.seats.put("rosa", :farm("luz"))
  db.farms.put("luz", Farm { country: :peru })
  db.identities.put("luz", Private("luz", FarmIdentity { name: "Luz", region: "Piura" }))
  db.lots.put("lot", Lot { farm_id: "luz", received_on: day("2027-02-01"), grams: 100, used: 60 })
  db.labels.put("lot", Private("luz", LotLabel("LUZ-1")))
  add_blend(edit db, :lot("lot"), 60)
  db.portions.put("first", Portion { blend: 1, lot_id: "lot", grams: 60, left: 60 })
  db.buyers.put("aare", Buyer { name: "Aare", town: "Bern" })
  db.releases.put((1, "aare"), Release {})
  db.approvals.put(("luz", "aare"), Approval {})
  db.buyers.put("zeller", Buyer { name: "Zeller", town: "Bern" })
  db.choices.put(("luz", "0"), Choice { ..withdrawal, is_approved: true })
  db
}

fn blend_of(source: Source, grams: Grams) -> Blend {
  Blend {
    name: "House",
    product: :beans,
    made_on: day("2027-02-02"),
    recipe: [Ingredient { source, grams }],
    grams,
  }
}

fn add_blend(edit db: State, source: Source, grams: Grams) {
  db.last_blend_number += 1
  db.blends.put(db.last_blend_number, blend_of(source, grams))
}

// Returns the name of the first rule that `user_id` would break by this edit.
fn broken_rule(user_id: Str, role: Int = 0, make_edit: fn(edit State)) -> Text? {
  broken_from(sample_state(), user_id, role, make_edit)
}

fn broken_from(before: State, user_id: Str, role: Int, make_edit: fn(edit State)) -> Text? {
  var after = copy before, tx = saved_state.fake_tx(user_id, Moment.epoch(), role)
  make_edit(edit after)
  saved_state.run_rules(before, after, edit tx)
  tx.broken_rule.map(error => "{error.text()}")
}

fn is_allowed(user_id: Str, role: Int = 0, make_edit: fn(edit State)) -> Bool {
  broken_rule(user_id, role, make_edit) is none
}

test "only staff can set someone else's name" {
  expect is_allowed("ann", current => current.names.put("ann", "Ann"))
  expect not is_allowed("bo", current => current.names.put("ann", "Ann"))
  expect is_allowed("bo", Role.staff.rank(), current => current.names.put("ann", "Ann"))
}

test "only staff keep the records" {
  role = each(0, staff)
  buyer = Buyer { name: "Aare", town: "Bern" }
  expect is_allowed("ann", role, db => db.buyers.put("new", buyer)) == (role == staff)
}

test "that covers each of the staff's tables" {
  which = each(0..13)
  expect "only staff keep the records" == broken_rule("rosa", db => match which {
    0 => db.seats.remove("rosa")
    1 => db.disabled_at.put("urs", Moment.epoch())
    2 => db.farms.remove("luz")
    3 => db.identities.remove("luz")
    4 => db.lots.remove("lot")
    5 => db.labels.remove("lot")
    6 => db.blends.remove(1)
    7 => db.portions.remove("first")
    8 => db.releases.put((1, "zeller"), Release {})
    9 => db.deliveries.put(1, delivery_of(1))
    10 => db.parcels.put("new", parcel_of(1))
    11 => db.last_delivery_number += 1
    else => db.last_blend_number += 1
  })
}

test "what names a farm is private to that farm" {
  owner = each("luz", "kofi")
  identity = Private(owner, FarmIdentity { name: "Finca Luz", region: "Piura" })
  expect is_allowed("ann", staff, db => db.identities.put("luz", identity)) == (owner == "luz")
}

test "an account never moves to another farm or buyer" {
  expect is_allowed("ann", staff, db => db.seats.put("new", :farm("luz")))
  expect not is_allowed("new", db => db.seats.put("new", :farm("luz")))
  expect not is_allowed("ann", staff, db => db.seats.put("rosa", :farm("kofi")))
}

test "a lot's label is private to its farm" {
  expect is_allowed("ann", staff, db => db.labels.put("lot", Private("luz", LotLabel("LUZ-2"))))
  expect not is_allowed(
    "ann",
    staff,
    db => db.labels.put("lot", Private("kofi", LotLabel("LUZ-1"))),
  )
  expect not is_allowed("ann", staff, db => {
    _ = db.lots.update("lot", lot => { lot.farm_id = "kofi" })
  })
}

test "a recipe never changes" {
  expect not is_allowed("ann", staff, db => db.blends.put(1, blend_of(:lot("another"), 60)))
}

test "a lot that's in a blend can move to another farm, but only with its label" {
  owner = each("kofi", "luz")
  broken = broken_rule("ann", staff, db => {
    db.farms.put("kofi", Farm { country: :ghana })
    _ = db.lots.update("lot", lot => { lot.farm_id = "kofi" })
    db.labels.put("lot", Private(owner, LotLabel("LUZ-1")))
  })

  expect if owner == "kofi" {
    broken is none
  } else {
    broken == "a lot's label is private to its farm"
  }
}

test "a blend keeps its date, and so does a lot that's in one" {
  expect "what went into a blend never changes" == broken_rule("ann", staff, db => {
    _ = db.blends.update(1, blend => { blend.made_on = day("2027-02-03") })
  })

  expect "a lot that's in a blend keeps its date" == broken_rule("ann", staff, db => {
    _ = db.lots.update("lot", lot => { lot.received_on = day("2027-02-03") })
  })

  expect "a lot that's in a blend keeps its date"
    == broken_rule("ann", staff, db => db.lots.remove("lot"))
}

test "no new date is before 2000" {
  (date, is_recent) = each((day("1999-12-31"), false), (day("2000-01-01"), true))
  expect is_recent == is_allowed("ann", staff, db => {
    db.lots.put("new", Lot { farm_id: "luz", received_on: date, grams: 1 })
    db.labels.put("new", Private("luz", LotLabel("NEW-1")))
  })

  expect is_recent == is_allowed("ann", staff, db => {
    add_blend(edit db, :lot("lot"), 10)
    _ = db.blends.update(2, blend => { blend.made_on = date })
    db.portions.put("second", Portion { blend: 2, lot_id: "lot", grams: 10, left: 10 })
    _ = db.lots.update("lot", lot => { lot.used += 10 })
  })
}

const portions_rule = "a blend's recorded portions never change"

test "a recorded portion keeps its blend, lot, parent, route and weight" {
  saved = sample_state().portions.get("first") else panic("it's in the sample")
  changed = each(
    Portion { ..saved, blend: 2 },
    Portion { ..saved, lot_id: "another" },
    Portion { ..saved, parent_id: "first" },
    Portion { ..saved, route: [7] },
    Portion { ..saved, grams: 61 },
  )
  expect broken_rule("ann", staff, db => db.portions.put("first", changed)) == portions_rule
}

test "a portion comes and goes only with its whole blend" {
  extra = Portion { blend: 1, lot_id: "lot", grams: 1, left: 1 }
  expect broken_rule("ann", staff, db => db.portions.put("extra", extra)) == portions_rule
  expect broken_rule("ann", staff, db => db.portions.remove("first")) == portions_rule
  expect is_allowed("ann", staff, db => delete_blend(edit db))
}

fn delete_blend(edit db: State) {
  db.portions.remove("first")
  db.blends.remove(1)
  db.releases.remove((1, "aare"))
  _ = db.lots.update("lot", lot => { lot.used = 0 })
}

test "what a release or a lot refers to is there" {
  rule = "what a release or a lot refers to is there"
  expect is_allowed("ann", staff, db => db.releases.put((1, "zeller"), Release {}))
  expect broken_rule("ann", staff, db => db.releases.put((2, "zeller"), Release {})) == rule
  expect broken_rule("ann", staff, db => db.releases.put((1, "nobody"), Release {})) == rule
  expect rule == broken_rule("ann", staff, db => {
    delete_blend(edit db)
    db.releases.put((1, "aare"), Release {})
  })

  expect rule == broken_rule("ann", staff, db => {
    db.lots.put("new", Lot { farm_id: "nowhere", received_on: day("2027-02-01"), grams: 1 })
    db.labels.put("new", Private("nowhere", LotLabel("NEW-1")))
  })
}

test "farms and buyers aren't deleted" {
  rule = "farms and buyers aren't deleted"
  expect broken_rule("ann", staff, db => db.farms.remove("luz")) == rule
  expect broken_rule("ann", staff, db => db.identities.remove("luz")) == rule
  expect broken_rule("ann", staff, db => db.buyers.remove("zeller")) == rule
}

test "a blend's number is never used again" {
  rule = "a blend's number is never used again"
  expect broken_rule("ann", staff, db => { db.last_blend_number = 0 }) == rule
  for number in [0, 2] {
    expect broken_rule("ann", staff, db => db.blends.put(number, blend_of(:lot("lot"), 1))) == rule
  }
}

test "a blend holds just what it weighs, and what its lot has lost" {
  (weight, lost) = (each(9, 10, 11), each(9, 10, 11))
  expect (weight == 10 and lost == 10) == is_allowed("ann", staff, db => {
    add_blend(edit db, :lot("lot"), weight)
    db.portions.put("second", Portion { blend: 2, lot_id: "lot", grams: 10, left: 10 })
    _ = db.lots.update("lot", lot => { lot.used += lost })
  })
}

test "a blend has lost just what later blends took" {
  parent_id: Text = each("first", "nowhere")
  expect (parent_id == "first") == is_allowed("ann", staff, db => {
    add_blend(edit db, :blend(1), 10)
    db.portions.put("second", Portion {
      blend: 2,
      lot_id: "lot",
      parent_id,
      route: [1],
      grams: 10,
      left: 10,
    })

    _ = db.portions.update("first", portion => { portion.left -= 10 })
  })
}

fn delivery_of(grams: Grams) -> Delivery {
  Delivery { blend: 1, buyer_id: "aare", delivered_on: day("2027-02-03"), grams }
}

fn parcel_of(grams: Grams) -> Parcel {
  Parcel { delivery: 1, portion_id: "first", lot_id: "lot", grams }
}

// Delivers 10 g of blend 1 to Aare.
fn deliver(edit db: State) {
  db.last_delivery_number = 1
  db.deliveries.put(1, delivery_of(10))
  db.parcels.put("parcel", parcel_of(10))
  db.portions.put("first", Portion { blend: 1, lot_id: "lot", grams: 60, left: 50, delivered: 10 })
}

// Returns the rule that staff would break by this edit, as they record that delivery.
fn broken_with_delivery(make_edit: fn(edit State)) -> Text? {
  broken_rule("ann", staff, db => {
    deliver(edit db)
    make_edit(edit db)
  })
}

// The same for an edit that comes later.
fn broken_after_delivery(make_edit: fn(edit State)) -> Text? {
  var before = sample_state()
  deliver(edit before)
  broken_from(before, "ann", staff, make_edit)
}

test "a delivery holds just what it weighs, and what its blend has lost" {
  expect broken_with_delivery(_ => {}) is none
  expect broken_with_delivery(db => db.deliveries.put(1, delivery_of(11)))
    == "a delivery's parcels add up to its weight"

  for wrong in [parcel_of(11), Parcel { ..parcel_of(10), lot_id: "another" }] {
    expect broken_with_delivery(db => db.parcels.put("parcel", wrong))
      == "deliveries hold just what their blends gave them"
  }

  expect broken_with_delivery(db => {
    _ = db.portions.update("first", it => { it.left -= 1 })
  }) == "each gram that has left a lot is in exactly one blend or delivery"
}

test "a delivery never changes" {
  rule = "a delivery never changes"
  later = Delivery { ..delivery_of(10), delivered_on: day("2027-02-04") }
  expect broken_after_delivery(db => db.deliveries.put(1, later)) == rule
  expect broken_after_delivery(db => db.parcels.put("parcel", parcel_of(9))) == rule
  expect broken_after_delivery(db => db.parcels.put("extra", parcel_of(1))) == rule
  expect broken_after_delivery(db => db.parcels.remove("parcel")) == rule
  expect broken_after_delivery(db => {
    db.deliveries.remove(1)
    db.parcels.remove("parcel")
    db.portions.put("first", Portion { blend: 1, lot_id: "lot", grams: 60, left: 60 })
  }) is none
}

test "a delivery has a new number, a date from 2000 on, and a release that stays" {
  numbers = "a delivery's number is never used again"
  expect broken_with_delivery(db => { db.last_delivery_number = 0 }) == numbers
  expect broken_after_delivery(db => { db.last_delivery_number = 0 }) == numbers

  early = Delivery { ..delivery_of(10), delivered_on: day("1999-12-31") }
  expect broken_with_delivery(db => db.deliveries.put(1, early)) == "no new date is before 2000"

  releases = "a buyer can open each batch that they have a delivery of"
  unreleased = Delivery { ..delivery_of(10), buyer_id: "zeller" }
  expect broken_with_delivery(db => db.deliveries.put(1, unreleased)) == releases
  expect broken_after_delivery(db => db.releases.remove((1, "aare"))) == releases
}

// What the record should say when Rosa withdraws Aare's approval.
const withdrawal = Choice {
  buyer_id: "aare",
  buyer_name: "Aare",
  buyer_town: "Bern",
  is_approved: false,
  user_id: "rosa",
  made_at: Moment.epoch(),
}

fn withdraw(edit db: State, recorded: [Choice]) {
  db.approvals.remove(("luz", "aare"))
  for choice in recorded { db.choices.put(("luz", "{db.choices.size()}"), choice) }
}

test "only a farm's own farmers speak for it" {
  (user_id, role) = each(("rosa", 0), ("urs", 0), ("ann", staff))
  expect (user_id == "rosa") == is_allowed(user_id, role, db => {
    db.approvals.put(("luz", "zeller"), Approval {})
    choice = Choice {
      ..withdrawal,
      buyer_id: "zeller",
      buyer_name: "Zeller",
      is_approved: true,
      user_id,
    }

    db.choices.put(("luz", "1"), choice)
  })

  expect broken_rule(user_id, role, db => db.choices.put(("kofi", "1"), withdrawal))
    == "only a farm's own farmers speak for it"

  story = Private("luz", Story("Since 1962"))
  expect (user_id == "rosa") == is_allowed(user_id, role, db => db.stories.put("luz", story))
}

test "each choice is recorded for good" {
  expect not is_allowed("rosa", db => db.approvals.remove(("luz", "aare")))
  expect not is_allowed("rosa", db => db.choices.remove(("luz", "0")))

  of_another_buyer = Choice { ..withdrawal, buyer_id: "zeller", buyer_name: "Zeller" }
  expect broken_rule("rosa", db => withdraw(edit db, [of_another_buyer]))
    == "each choice is recorded for good"
}

test "a farm's record says just what happened" {
  rule = "a farm's record says just what happened"
  expect is_allowed("rosa", db => withdraw(edit db, [withdrawal]))
  expect broken_rule("rosa", db => withdraw(edit db, [withdrawal, withdrawal])) == rule
  for wrong in [
    Choice { ..withdrawal, is_approved: true },
    Choice { ..withdrawal, buyer_name: "Zeller" },
    Choice { ..withdrawal, buyer_town: "Zug" },
    Choice { ..withdrawal, user_id: "ann" },
    Choice { ..withdrawal, made_at: Moment.epoch() + 1s },
  ] {
    expect broken_rule("rosa", db => withdraw(edit db, [wrong])) == rule
  }

  // No approval changes here.
  for is_approved in [false, true] {
    invented = Choice { ..withdrawal, is_approved }
    expect broken_rule("rosa", db => db.choices.put(("luz", "1"), invented)) == rule
  }
}

test "an approved buyer stays the same company" {
  expect not is_allowed("ann", staff, db => db.buyers.put("aare", Buyer {
    name: "Rival",
    town: "Zug",
  }))
}
