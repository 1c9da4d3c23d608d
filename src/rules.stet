// What each of the rules in state.stet tests. They compare the State before a change with the one
// after it, and read only the rows that differ.
part of state

// ## People and records

inline fn seats_stay(before: State, after: State) -> Bool {
  after.seats.all_changes(before.seats, (_, was, now) => was is none or now is none)
}

inline fn records_stay(before: State, after: State) -> Bool {
  // A new table won't compile until it's listed here.
  State {
    seats,
    disabled_at,
    buyers,
    farms,
    identities,
    lots,
    labels,
    blends,
    portions,
    releases,
    last_blend_number,
    deliveries,
    last_delivery_number,
    parcels,
    names: _,
    stories: _,
    approvals: _,
    choices: _,
  } = after

  seats.all_changes(before.seats, (_, _, _) => false)
    and disabled_at.all_changes(before.disabled_at, (_, _, _) => false)
    and buyers.all_changes(before.buyers, (_, _, _) => false)
    and farms.all_changes(before.farms, (_, _, _) => false)
    and identities.all_changes(before.identities, (_, _, _) => false)
    and lots.all_changes(before.lots, (_, _, _) => false)
    and labels.all_changes(before.labels, (_, _, _) => false)
    and blends.all_changes(before.blends, (_, _, _) => false)
    and portions.all_changes(before.portions, (_, _, _) => false)
    and releases.all_changes(before.releases, (_, _, _) => false)
    and last_blend_number == before.last_blend_number
    and deliveries.all_changes(before.deliveries, (_, _, _) => false)
    and last_delivery_number == before.last_delivery_number
    and parcels.all_changes(before.parcels, (_, _, _) => false)
}

inline fn companies_stay(before: State, after: State) -> Bool {
  after.farms.all_changes(before.farms, (_, _, now) => now is not none)
    and after.identities.all_changes(before.identities, (_, _, now) => now is not none)
    and after.buyers.all_changes(before.buyers, (_, _, now) => now is not none)
}

// One release of a missing blend, or one lot with no farm, would stop a buyer's whole list.
inline fn references_hold(before: State, after: State) -> Bool {
  State { releases, blends, buyers, lots, farms, .. } = after
  releases.all_changes(before.releases, ((number, buyer_id), _, now) => {
    now is none or (blends.has(number) and buyers.has(buyer_id))
  })
    and blends.all_changes(before.blends, (number, _, now) => {
      now is not none or releases.count_under(number) == 0
    })
    and lots.all_new_values(before.lots, lot => lot.farm_id, id => farms.has(id))
}

inline fn recipes_stay(before: State, after: State) -> Bool {
  after.blends.all_changes(before.blends, (_, was, now) => {
    was is none or now is none or (was?.recipe == now?.recipe and was?.made_on == now?.made_on)
  })
}

// A portion comes and goes only with its whole blend. In between, all that changes is how much of
// it is left, or delivered.
inline fn portions_stay(before: State, after: State) -> Bool {
  after.portions.all_changes(before.portions, (_, was, now) => match (was, now) {
    (none, some(added)) => not before.blends.has(added.blend)
    (some(removed), none) => not after.blends.has(removed.blend)
    (some(saved), some(edited)) => Portion { ..saved, left: 0, delivered: 0 }
      == Portion { ..edited, left: 0, delivered: 0 }
    (none, none) => true
  })
}

// Otherwise a blend could be changed by deleting it, and recording another under its number.
inline fn numbers_are_new(before: State, after: State) -> Bool {
  before.last_blend_number <= after.last_blend_number
    and after.blends.all_changes(before.blends, (number, was, _) => {
      was is not none or before.last_blend_number < number <= after.last_blend_number
    })
}

inline fn used_lots_stay(before: State, after: State) -> Bool {
  after.lots.all_changes(before.lots, (_, was, now) => {
    (was?.used else 0) == 0 or was?.received_on == now?.received_on
  })
}

// An earlier build saved some dates from before 2000, and those may stay.
inline fn new_dates_are_recent(before: State, after: State) -> Bool {
  after.lots.all_new_values(before.lots, lot => lot.received_on, date => date.year >= 2000)
    and after.blends.all_new_values(
      before.blends,
      blend => blend.made_on,
      date => date.year >= 2000,
    )
    and after.deliveries.all_new_values(
      before.deliveries,
      delivery => delivery.delivered_on,
      date => date.year >= 2000,
    )
}

// ## Deliveries

// A parcel comes and goes only with its whole delivery, and neither is ever edited.
inline fn deliveries_stay(before: State, after: State) -> Bool {
  after.deliveries.all_changes(before.deliveries, (_, was, now) => was is none or now is none)
    and after.parcels.all_changes(before.parcels, (_, was, now) => match (was, now) {
      (none, some(added)) => not before.deliveries.has(added.delivery)
      (some(removed), none) => not after.deliveries.has(removed.delivery)
      else => was == now
    })
}

inline fn delivery_numbers_are_new(before: State, after: State) -> Bool {
  before.last_delivery_number <= after.last_delivery_number
    and after.deliveries.all_changes(before.deliveries, (number, was, _) => {
      was is not none or before.last_delivery_number < number <= after.last_delivery_number
    })
}

// A release needs its blend and its buyer, so this keeps a delivery's too.
inline fn deliveries_are_released(before: State, after: State) -> Bool {
  after.deliveries.all_changes(before.deliveries, (_, _, now) => {
    delivery = now else return true
    after.releases.has((delivery.blend, delivery.buyer_id))
  })
    and after.releases.all_changes(before.releases, (key, _, now) => {
      now is not none or after.deliveries.count_by(it => it.release, key) == 0
    })
}

// ## Consent

inline fn speaks_for_own_farm(before: State, after: State, user_id: Str) -> Bool {
  seat = before.seats.get(user_id)
  after.approvals.all_changes(before.approvals, (key, _, _) => seat == Seat.farm(key.0))
    and after.choices.all_changes(before.choices, (key, _, _) => seat == Seat.farm(key.0))
    and after.stories.all_changes(before.stories, (farm_id, _, _) => seat == Seat.farm(farm_id))
}

inline fn choices_are_recorded(before: State, after: State) -> Bool {
  after.choices.all_old_rows(before.choices, _ => false)
    and after.approvals.all_changes(before.approvals, ((farm_id, buyer_id), _, _) => {
      adds_choice(before, after, farm_id, buyer_id, other_than: none)
    })
}

// Each new row says what did happen, who did it and when, and no second row says it again.
inline fn choices_are_true(before: State, after: State, user_id: Str, now: Moment) -> Bool {
  after.choices.all_changes(before.choices, ((farm_id, id), _, row) => {
    choice = row else return true
    choice.is_approved == after.approvals.has((farm_id, choice.buyer_id))
      and choice.is_approved != before.approvals.has((farm_id, choice.buyer_id))
      and choice.buyer_name == after.buyers.get(choice.buyer_id)?.name
      and choice.buyer_town == after.buyers.get(choice.buyer_id)?.town
      and choice.user_id == user_id
      and choice.made_at == now
      and not adds_choice(before, after, farm_id, choice.buyer_id, other_than: id)
  })
}

// Whether a change adds a row about this buyer to the farm's record. `other_than` is a row's id.
inline fn adds_choice(
  before: State,
  after: State,
  farm_id: Str,
  buyer_id: Str,
  other_than: Str?,
) -> Bool {
  not after.choices.all_changes(before.choices, (key, _, row) => {
    key.0 != farm_id or row?.buyer_id != buyer_id or key.1 == other_than
  })
}

inline fn approved_buyers_stay(before: State, after: State) -> Bool {
  after.buyers.all_changes(
    before.buyers,
    (id, was, _) => was is none or after.approvals.count_by(it => it.buyer, id) == 0,
  )
}

// A private row with the wrong owner would be shown to another farm's buyers.
inline fn farms_own_their_names(before: State, after: State) -> Bool {
  after.identities.all_changes(before.identities, (id, _, row) => row is none or row?.owner == id)
    and after.stories.all_changes(before.stories, (id, _, row) => row is none or row?.owner == id)
}

inline fn farms_own_their_labels(before: State, after: State) -> Bool {
  State { lots, labels, .. } = after
  labels.all_changes(before.labels, (id, _, row) => row?.owner == lots.get(id)?.farm_id)
    and lots.all_changes(
      before.lots,
      (id, was, now) => was?.farm_id == now?.farm_id or now?.farm_id == labels.get(id)?.owner,
    )
}

// ## Weights

// A Lot's type keeps `used` within its weight, so with this, no lot supplies more than it weighs.
inline fn lots_add_up(before: State, after: State) -> Bool {
  after.portions.totals_match(
    before.portions,
    key: portion => portion.lot_id,
    amount: portion => portion.left + portion.delivered,
    totals: after.lots,
    totals_before: before.lots,
    total: lot => lot.used,
  )
}

inline fn blends_add_up(before: State, after: State) -> Bool {
  after.portions.totals_match(
    before.portions,
    key: portion => portion.blend,
    amount: portion => portion.grams,
    totals: after.blends,
    totals_before: before.blends,
    total: blend => blend.grams,
  )
}

inline fn draws_add_up(before: State, after: State) -> Bool {
  after.portions.totals_match(
    before.portions,
    key: portion => portion.parent_id else "",
    amount: portion => if portion.parent_id is none { 0 } else { Int(portion.grams) },
    totals: after.portions,
    totals_before: before.portions,
    total: portion => portion.grams - portion.left - portion.delivered,
  )
}

// A parcel is of the same lot as the portion that it came from.
inline fn parcels_add_up(before: State, after: State) -> Bool {
  after.parcels.all_changes(before.parcels, (_, _, now) => {
    parcel = now else return true
    after.portions.get(parcel.portion_id)?.lot_id == parcel.lot_id
  })
    and after.parcels.totals_match(
      before.parcels,
      key: parcel => parcel.portion_id,
      amount: parcel => parcel.grams,
      totals: after.portions,
      totals_before: before.portions,
      total: portion => portion.delivered,
    )
}

inline fn deliveries_add_up(before: State, after: State) -> Bool {
  after.parcels.totals_match(
    before.parcels,
    key: parcel => parcel.delivery,
    amount: parcel => parcel.grams,
    totals: after.deliveries,
    totals_before: before.deliveries,
    total: delivery => delivery.grams,
  )
}
