// These tests break each rule in `State.rules` on purpose. The mutations never do, so nothing else
// would notice if a rule were weakened or removed.
import ./lots { day }

const staff = Role.staff.rank()

// Rosa farms at Finca Luz, which has delivered a lot of 100 g. Blend 1 has 60 g of that.
// She has approved the buyer Aare.
fn sample_state() -> State {
  var db = State {}
  db.seats.put("rosa", :farm("luz"))
  db.lots.put("lot", Lot { farm_id: "luz", received_on: day("2027-02-01"), grams: 100, used: 60 })
  db.labels.put("lot", Private("luz", LotLabel("LUZ-1")))
  db.blends.put(1, blend_of(:lot("lot"), 60))
  db.portions.put("first", Portion { blend: 1, lot_id: "lot", grams: 60, left: 60 })
  db.buyers.put("aare", Buyer { name: "Aare", town: "Bern" })
  db.approvals.put(("luz", "aare"), Approval {})
  record_choice(edit db)
  db
}

fn blend_of(source: Source, grams: Grams) -> Blend {
  Blend {
    name: "House",
    product: :beans,
    made_on: day("2027-02-02"),
    recipe: [Ingredient { source, grams }],
    grams,
  }
}

// Returns whether the rules let `user_id` make this edit.
fn is_allowed(user_id: Str, role: Int = 0, make_edit: fn(edit State)) -> Bool {
  before = sample_state()
  var after = copy before, tx = saved_state.fake_tx(user_id, Moment.epoch(), role)
  make_edit(edit after)
  saved_state.run_rules(before, after, edit tx)
  tx.broken_rule is none  // It's an Error, whose text() is the rule's message, or else its name.
}

test "only staff can set someone else's name" {
  expect is_allowed("ann", current => current.names.put("ann", "Ann"))
  expect not is_allowed("bo", current => current.names.put("ann", "Ann"))
  expect is_allowed("bo", Role.staff.rank(), current => current.names.put("ann", "Ann"))
}

test "only staff keep the records" {
  role = each(0, staff)
  buyer = Buyer { name: "Aare", town: "Bern" }
  expect is_allowed("ann", role, db => db.buyers.put("new", buyer)) == (role == staff)
}

test "what names a farm is private to that farm" {
  owner = each("luz", "kofi")
  identity = Private(owner, FarmIdentity { name: "Finca Luz", region: "Piura" })
  expect is_allowed("ann", staff, db => db.identities.put("luz", identity)) == (owner == "luz")
}

test "an account never moves to another farm or buyer" {
  expect is_allowed("ann", staff, db => db.seats.put("new", :farm("luz")))
  expect not is_allowed("new", db => db.seats.put("new", :farm("luz")))
  expect not is_allowed("ann", staff, db => db.seats.put("rosa", :farm("kofi")))
}

test "a lot's label is private to its farm" {
  expect is_allowed("ann", staff, db => db.labels.put("lot", Private("luz", LotLabel("LUZ-2"))))
  expect not is_allowed(
    "ann",
    staff,
    db => db.labels.put("lot", Private("kofi", LotLabel("LUZ-1"))),
  )
  expect not is_allowed("ann", staff, db => {
    _ = db.lots.update("lot", lot => { lot.farm_id = "kofi" })
  })
}

test "a recipe never changes, and nor does the farm of a lot that's in one" {
  expect not is_allowed("ann", staff, db => db.blends.put(1, blend_of(:lot("another"), 60)))
  expect not is_allowed("ann", staff, db => {
    _ = db.lots.update("lot", lot => { lot.farm_id = "kofi" })
    db.labels.put("lot", Private("kofi", LotLabel("LUZ-1")))
  })
}

test "a blend holds just what it weighs, and what its lot has lost" {
  (weight, lost) = (each(9, 10, 11), each(9, 10, 11))
  expect (weight == 10 and lost == 10) == is_allowed("ann", staff, db => {
    db.blends.put(2, blend_of(:lot("lot"), weight))
    db.portions.put("second", Portion { blend: 2, lot_id: "lot", grams: 10, left: 10 })
    _ = db.lots.update("lot", lot => { lot.used += lost })
  })
}

test "a blend has lost just what later blends took" {
  parent_id: Text = each("first", "nowhere")
  expect (parent_id == "first") == is_allowed("ann", staff, db => {
    db.blends.put(2, blend_of(:blend(1), 10))
    db.portions.put("second", Portion {
      blend: 2,
      lot_id: "lot",
      parent_id,
      route: [1],
      grams: 10,
      left: 10,
    })

    _ = db.portions.update("first", portion => { portion.left -= 10 })
  })
}

fn record_choice(edit db: State) {
  choice = Choice {
    buyer_id: "aare",
    buyer_name: "Aare",
    is_approved: true,
    user_id: "rosa",
    made_at: Moment.epoch(),
  }

  db.choices.put(("luz", "{db.choices.size()}"), choice)
}

test "only a farm's own farmers speak for it" {
  (user_id, role) = each(("rosa", 0), ("urs", 0), ("ann", staff))
  expect (user_id == "rosa") == is_allowed(user_id, role, db => {
    db.approvals.put(("luz", "rival"), Approval {})
    record_choice(edit db)
  })

  story = Private("luz", Story("Since 1962"))
  expect (user_id == "rosa") == is_allowed(user_id, role, db => db.stories.put("luz", story))
}

test "each choice is recorded for good" {
  expect not is_allowed("rosa", db => db.approvals.remove(("luz", "aare")))
  expect not is_allowed("rosa", db => db.choices.remove(("luz", "0")))
}

test "an approved buyer stays the same company" {
  expect not is_allowed("ann", staff, db => db.buyers.put("aare", Buyer {
    name: "Rival",
    town: "Zug",
  }))
}
