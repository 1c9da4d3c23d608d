// Proofs that a buyer's reply doesn't depend on what's private to a farm that hasn't approved them.
// Nothing calls these. Each opens a batch, replaces one secret with any other, and opens it again.
import server/backend { User }
import server/private_rows { Private }
import ./batches
import ./state { FarmIdentity, LotLabel, State, Story }

pub fn hides_name(
  edit db: State,
  user: User,
  number: Int,
  farm_id: Text,
  other: FarmIdentity,
) -> ProofOnly<Bool> fails nothing {
  claim result

  owner = db.identities.get(farm_id)?.owner else return proof_only(true)
  if is_approved(db, user, owner) { return proof_only(true) }
  before = outcome(() => batches.open(user, db, number))
  db.identities.put(farm_id, Private(owner, other))
  after = outcome(() => batches.open(user, db, number))
  proof_only(identical(before, after))
}

pub fn hides_label(
  edit db: State,
  user: User,
  number: Int,
  lot_id: Text,
  other: LotLabel,
) -> ProofOnly<Bool> fails nothing {
  claim result

  owner = db.labels.get(lot_id)?.owner else return proof_only(true)
  if is_approved(db, user, owner) { return proof_only(true) }
  before = outcome(() => batches.open(user, db, number))
  db.labels.put(lot_id, Private(owner, other))
  after = outcome(() => batches.open(user, db, number))
  proof_only(identical(before, after))
}

pub fn hides_story(
  edit db: State,
  user: User,
  number: Int,
  farm_id: Text,
  other: Story,
) -> ProofOnly<Bool> fails nothing {
  claim result

  owner = db.stories.get(farm_id)?.owner else return proof_only(true)
  if is_approved(db, user, owner) { return proof_only(true) }
  before = outcome(() => batches.open(user, db, number))
  db.stories.put(farm_id, Private(owner, other))
  after = outcome(() => batches.open(user, db, number))
  proof_only(identical(before, after))
}

fn is_approved(db: State, user: User, farm_id: Str) -> Bool {
  db.seats.get(user.id) is some(:buyer(buyer_id)) and db.approvals.has((farm_id, buyer_id))
}

// A refusal could give a secret away too.
type Outcome<T, E> = replied(T) | refused(E)

fn outcome<T, E>(call: fn() -> T fails E) -> Outcome<T, E> {
  :replied(call() catch refusal { return :refused(refusal) })
}
