// These tests break each rule in `State.rules` on purpose. The mutations never do, so nothing else
// would notice if a rule were weakened or removed.
import ./lots { day }

const staff = Role.staff.rank()

// Rosa farms at Finca Luz, which has delivered a lot of 100 g.
fn sample_state() -> State {
  var db = State {}
  db.seats.put("rosa", :farm("luz"))
  db.lots.put("lot", Lot { farm_id: "luz", received_on: day("2027-02-01"), grams: 100 })
  db.labels.put("lot", Private("luz", LotLabel("LUZ-1")))
  db
}

// Returns whether the rules let `user_id` make this edit.
fn is_allowed(user_id: Str, role: Int = 0, make_edit: fn(edit State)) -> Bool {
  before = sample_state()
  var after = copy before, tx = saved_state.fake_tx(user_id, Moment.epoch(), role)
  make_edit(edit after)
  saved_state.run_rules(before, after, edit tx)
  tx.broken_rule is none  // It's an Error, whose text() is the rule's message, or else its name.
}

test "only staff can set someone else's name" {
  expect is_allowed("ann", current => current.names.put("ann", "Ann"))
  expect not is_allowed("bo", current => current.names.put("ann", "Ann"))
  expect is_allowed("bo", Role.staff.rank(), current => current.names.put("ann", "Ann"))
}

test "only staff keep the records" {
  role = each(0, staff)
  buyer = Buyer { name: "Aare", town: "Bern" }
  expect is_allowed("ann", role, db => db.buyers.put("aare", buyer)) == (role == staff)
}

test "what names a farm is private to that farm" {
  owner = each("luz", "kofi")
  identity = Private(owner, FarmIdentity { name: "Finca Luz", region: "Piura" })
  expect is_allowed("ann", staff, db => db.identities.put("luz", identity)) == (owner == "luz")
}

test "an account never moves to another farm or buyer" {
  expect is_allowed("ann", staff, db => db.seats.put("new", :farm("luz")))
  expect not is_allowed("new", db => db.seats.put("new", :farm("luz")))
  expect not is_allowed("ann", staff, db => db.seats.put("rosa", :farm("kofi")))
}

test "a lot's label is private to its farm" {
  expect is_allowed("ann", staff, db => db.labels.put("lot", Private("luz", LotLabel("LUZ-2"))))
  expect not is_allowed(
    "ann",
    staff,
    db => db.labels.put("lot", Private("kofi", LotLabel("LUZ-1"))),
  )
  expect not is_allowed("ann", staff, db => {
    _ = db.lots.update("lot", lot => { lot.farm_id = "kofi" })
  })
}
