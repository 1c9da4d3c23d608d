// A farmer's choice of the buyers that may see their farm's name.
import calls { Seen }
import server/backend { Request, Tx, User }
import server/members { Members }
import ../share/names { name_key, with_place }
import ./access
import ./account
import ./buyers { BuyerDetails }
import ./state { Approval, Choice, database, State }

// `batch_count` is how many of this buyer's batches have the farm's cocoa in them, and
// `delivered_grams` how much of that cocoa they've been delivered.
pub data OfferedBuyer {
  key id: Text,
  details: BuyerDetails,
  is_approved: Bool,
  batch_count: Int,
  delivered_grams: Int,
}

pub data PastChoice { key id: Text, buyer: Text, is_approved: Bool, made_by: Text, made_at: Moment }

export query offered(user: User, db: State) -> List<OfferedBuyer> {
  farm_id = access.own_farm_id(db, user)
  (counts, delivered) = (batch_counts(db, farm_id), delivered_weights(db, farm_id))
  everyone = db.buyers.all().map(row => OfferedBuyer {
    id: row.key(),
    details: BuyerDetails(row.value()),
    is_approved: db.approvals.has((farm_id, row.key())),
    batch_count: counts.get(row.key()) else 0,
    delivered_grams: delivered.get(row.key()) else 0,
  })

  everyone.sorted_by(buyer => name_key(buyer.details.name))
}

fn batch_counts(db: State, farm_id: Str) -> Map<Text, Int> {
  var numbers = Set<Int>(), counts = Map<Text, Int>()
  for lot_id in db.lots.all_with_key(it => it.farm, farm_id).keys() {
    for row in db.portions.all_with_key(it => it.lot, lot_id) { numbers.add(row.value().blend) }
  }

  for number in numbers {
    for buyer_id in db.recipients_of(number) { counts.get_or_insert(buyer_id, 0) += 1 }
  }

  counts
}

// By buyer id.
fn delivered_weights(db: State, farm_id: Str) -> Map<Text, Int> {
  var weights = Map<Text, Int>()
  for lot_id in db.lots.all_with_key(it => it.farm, farm_id).keys() {
    for parcel in db.parcels.all_with_key(it => it.lot, lot_id).values() {
      delivery = db.deliveries.get(parcel.delivery) else panic("a parcel goes with its delivery")
      weights.get_or_insert(delivery.buyer_id, 0) += parcel.grams
    }
  }

  weights
}

// Gives the latest choices first.
export query history(request: Request, user: User) -> List<PastChoice> {
  accounts = database.members()
  database.read(request, db => history_of(db, accounts, user))
}

fn history_of(db: State, accounts: Members, user: User) -> List<PastChoice> {
  rows = db.choices.all().under(access.own_farm_id(db, user)).reversed().to_list()
  rows.map((((_, id), choice)) => PastChoice {
    id,
    buyer: buyer_in(choice),
    is_approved: choice.is_approved,
    made_by: account.with_address(db, accounts, user, choice.user_id),
    made_at: choice.made_at,
  })
}

fn buyer_in(choice: Choice) -> Text {
  if choice.buyer_town.is_empty() { return choice.buyer_name }
  with_place(choice.buyer_name, choice.buyer_town)
}

// `seen` is the company that the farmer was shown, in case staff have changed it since.
export mutation approve(
  user: User,
  edit db: State,
  edit tx: Tx,
  buyer_id: Text,
  seen: Seen<BuyerDetails>,
) {
  farm_id = access.own_farm_id(db, user)
  seen.check_unchanged(details_of(db, buyer_id))
  if db.approvals.has((farm_id, buyer_id)) { return }
  db.approvals.insert((farm_id, buyer_id), Approval {})
  record(edit db, edit tx, farm_id, buyer_id, is_approved: true)
}

// This takes no Seen, since a screen that's out of date must never stop a farm from hiding.
export mutation withdraw(user: User, edit db: State, edit tx: Tx, buyer_id: Text) {
  farm_id = access.own_farm_id(db, user)
  if not db.approvals.has((farm_id, buyer_id)) { return }
  db.approvals.remove((farm_id, buyer_id))
  record(edit db, edit tx, farm_id, buyer_id, is_approved: false)
}

fn details_of(db: State, buyer_id: Str) -> BuyerDetails {
  BuyerDetails(db.buyers.get(buyer_id) else fail calls.not_found("There's no such buyer."))
}

fn record(edit db: State, edit tx: Tx, farm_id: Str, buyer_id: Str, is_approved: Bool) {
  buyer = details_of(db, buyer_id)
  choice = Choice {
    buyer_id,
    buyer_name: buyer.name,
    buyer_town: buyer.town,
    is_approved,
    user_id: tx.user_id,
    made_at: tx.now,
  }

  db.choices.insert((farm_id, tx.new_id()), choice)
}
