// Proofs that what a buyer is sent doesn't depend on what's hidden from them. Nothing calls these.
// Each makes the same call on two stores, which may differ in any number of secrets.
import time
import server/backend { Now, Staff, User }
import server/private_rows { Private }
import ./access { Viewer }
import ./batches
import ./releases
import ./state { Blend, FarmIdentity, LotLabel, Name, State, Story }
import ./statements
import ./tracing

// ## What may differ

// Whether two stores differ only in what farms keep private, and in the names of blends.
spec fn same_but_for_secrets(one: State, other: State) -> Bool {
  State { identities, stories, labels, blends, .. } = other
  identical(other, State { ..one, identities, stories, labels, blends }) and every number: Int {
    identical(unnamed(one.blends.row(number)), unnamed(blends.row(number)))
  }
}

spec fn unnamed(blend: Blend?) -> Blend? { Blend { ..(try blend), name: "A blend" } }

// Whether the farms that approve this buyer have the same private rows in both.
spec fn same_for_buyer(one: State, other: State, buyer_id: Text) -> Bool {
  every id: Text {
    agree(one, buyer_id, one.identities.row(id), other.identities.row(id))
      and agree(one, buyer_id, one.stories.row(id), other.stories.row(id))
      and agree(one, buyer_id, one.labels.row(id), other.labels.row(id))
  }
}

spec fn agree<T>(db: State, buyer_id: Text, row: Private<T>?, other: Private<T>?) -> Bool {
  identical(row, other) or (is_hidden(db, buyer_id, row) and is_hidden(db, buyer_id, other))
}

// This doesn't ask `access.may_know`, or a mistake there would change the rule with the code.
spec fn is_hidden<T>(db: State, buyer_id: Text, row: Private<T>?) -> Bool {
  stored = row else return true
  db.approvals.row((stored.owner, buyer_id)) is none
}

spec fn same_for_user(one: State, other: State, user: User) -> Bool {
  if one.seats.row(user.id) is some(:buyer(id)) { same_for_buyer(one, other, id) } else { true }
}

// Those conditions do let all of an unapproving farm's secrets be anything, and any blend's name.
pub fn secrets_may_differ(
  edit db: State,
  buyer_id: Text,
  farm_id: Text,
  identity: FarmIdentity,
  story: Story,
  lot_id: Text,
  label: LotLabel,
  number: Int,
  name: Name,
) {
  proved require db.approvals.row((farm_id, buyer_id)) is none
  proved require is_hidden(db, buyer_id, db.identities.row(farm_id))
  proved require is_hidden(db, buyer_id, db.stories.row(farm_id))
  proved require is_hidden(db, buyer_id, db.labels.row(lot_id))
  claim same_but_for_secrets(old db, db) and same_for_buyer(old db, db, buyer_id)

  db.identities.put(farm_id, Private(farm_id, identity))
  db.stories.put(farm_id, Private(farm_id, story))
  db.labels.put(lot_id, Private(farm_id, label))
  _ = db.blends.update(number, blend => { blend.name = name })
}

// ## The three ways to a buyer's view

pub fn a_batch_hides_secrets(one: State, other: State, user: User, number: Int) -> ProofOnly<Bool>
    fails nothing {
  proved require same_but_for_secrets(one, other) and same_for_user(one, other, user)
  claim result

  first = outcome(() => batches.open(user, one, number))
  second = outcome(() => batches.open(user, other, number))
  proof {
    if access.as_buyer_of(one, user, number) returns viewer {
      views_agree(one, other, viewer, number)
    }
  }

  proof_only(identical(first, second))
}

pub fn the_list_hides_secrets(one: State, other: State, user: User) -> ProofOnly<Bool>
    fails nothing {
  proved require same_but_for_secrets(one, other) and same_for_user(one, other, user)
  claim result

  first = outcome(() => batches.list(user, one))
  second = outcome(() => batches.list(user, other))
  proof {
    if access.batches_of(one, user) returns (viewer, numbers) {
      prove access.batches_of(other, user) returns same and identical(same, (viewer, numbers))
      prove every number in numbers {
        if tracing.trace_of(one, viewer, number) returns shown
            and tracing.trace_of(other, viewer, number) returns again {
          identical(shown, again)
        }
      } by {
        views_agree(one, other, viewer, number)
      }
    }
  }

  proof_only(identical(first, second))
}

pub fn a_preview_hides_secrets(
  one: State,
  other: State,
  staff: Staff,
  number: Int,
  buyer_id: Text,
) -> ProofOnly<Bool> fails nothing {
  proved require same_but_for_secrets(one, other) and same_for_buyer(one, other, buyer_id)
  claim result

  first = outcome(() => releases.preview(staff, one, number, buyer_id))
  second = outcome(() => releases.preview(staff, other, number, buyer_id))
  proof {
    if access.in_place_of_buyer(one, staff, buyer_id) returns viewer {
      views_agree(one, other, viewer, number)
    }
  }

  proof_only(identical(first, second))
}

// Whatever a buyer opens, staff get just that when they preview it as that buyer.
pub fn a_preview_is_the_buyers_view(
  db: State,
  staff: Staff,
  user: User,
  number: Int,
) -> ProofOnly<Bool> fails nothing {
  claim result

  some(:buyer(buyer_id)) = db.seats.get(user.id) else return proof_only(true)
  if not db.buyers.has(buyer_id) { return proof_only(true) }
  opened = batches.open(user, db, number) catch _ { return proof_only(true) }
  previewed = releases.preview(staff, db, number, buyer_id) catch _ { return proof_only(false) }
  proof_only(identical(opened, previewed))
}

// ## The two ways to a statement

pub fn a_statement_hides_secrets(
  one: State,
  other: State,
  user: User,
  now: Now,
  from: time.Date?,
  to: time.Date?,
) -> ProofOnly<Bool> fails nothing {
  proved require same_but_for_secrets(one, other) and same_for_user(one, other, user)
  claim result

  first = outcome(() => statements.open(user, one, now, from, to))
  second = outcome(() => statements.open(user, other, now, from, to))
  proof {
    if access.as_buyer(one, user) returns viewer
        and first is :replied(shown)
        and second is :replied(again) {
      prove tracing.look_alike(one, other, viewer)
      prove identical(shown.deliveries, again.deliveries)
      tracing.delivered_strands_agree(one, other, viewer, shown.deliveries)
      prove identical(shown.strands, again.strands)
      tracing.farms_agree(one, other, viewer, shown.strands)
      prove identical(shown.farms, again.farms)
    }
  }

  proof_only(identical(first, second))
}

// Staff get just what the buyer does, refusals included, so the preview hides the same secrets.
pub fn a_preview_is_the_buyers_statement(
  db: State,
  staff: Staff,
  user: User,
  now: Now,
  from: time.Date?,
  to: time.Date?,
) -> ProofOnly<Bool> fails nothing {
  claim result

  some(:buyer(buyer_id)) = db.seats.get(user.id) else return proof_only(true)
  if not db.buyers.has(buyer_id) { return proof_only(true) }
  opened = outcome(() => statements.open(user, db, now, from, to))
  previewed = outcome(() => statements.preview(staff, db, now, buyer_id, from, to))
  proof_only(identical(opened, previewed))
}

// ## Helpers

proof fn views_agree(one: State, other: State, viewer: Viewer, number: Int) {
  require same_but_for_secrets(one, other)
  require viewer.audience is :buyer(id) and same_for_buyer(one, other, id)
  claim if tracing.trace_of(one, viewer, number) returns first
      and tracing.trace_of(other, viewer, number) returns second {
    identical(first, second)
  }

  tracing.traces_agree(one, other, viewer, number)
}

// A refusal could give a secret away too.
type Outcome<T, E> = replied(T) | refused(E)

fn outcome<T, E>(call: fn() -> T fails E) -> Outcome<T, E> {
  :replied(call() catch refusal { return :refused(refusal) })
}
