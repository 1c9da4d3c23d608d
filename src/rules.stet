// The rules that every change has to follow. Each is tested as a change is saved, and those with
// `proved require` are also proved of every mutation.
part of state

fn rules_for_people(before: State, after: State, edit tx: saved_state.Tx) {
  State { names, seats, .. } = after

  only_own_name = names.all_changes(before.names, (user_id, _, _) => user_id == tx.user_id)
  tx.guard_rule(
    "only staff can set someone else's name",
    only_own_name or tx.role >= Role.staff.rank(),
  )

  seats_stay = seats.all_changes(before.seats, (_, was, now) => was is none or now is none)
  kept_seats = tx.keeps_rule("an account never moves to another farm or buyer", seats_stay)
  proved require kept_seats

  nobody_promoted =
    tx.members.new_roles().all(it => it.role < Role.staff.rank() or not seats.has(it.id))
  tx.guard_rule("a farmer or a buyer is never made staff", nobody_promoted)
}

fn rules_for_records(before: State, after: State, edit tx: saved_state.Tx) {
  // A new table won't compile until it's listed here.
  State {
    seats,
    buyers,
    farms,
    identities,
    lots,
    labels,
    blends,
    portions,
    releases,
    last_blend_number,
    names: _,
    stories: _,
    approvals: _,
    choices: _,
  } = after

  same_records = seats.all_changes(before.seats, (_, _, _) => false)
    and buyers.all_changes(before.buyers, (_, _, _) => false)
    and farms.all_changes(before.farms, (_, _, _) => false)
    and identities.all_changes(before.identities, (_, _, _) => false)
    and lots.all_changes(before.lots, (_, _, _) => false)
    and labels.all_changes(before.labels, (_, _, _) => false)
    and blends.all_changes(before.blends, (_, _, _) => false)
    and portions.all_changes(before.portions, (_, _, _) => false)
    and releases.all_changes(before.releases, (_, _, _) => false)
    and last_blend_number == before.last_blend_number
  kept_records =
    tx.keeps_rule("only staff keep the records", tx.role >= Role.staff.rank() or same_records)
  proved require kept_records

  recipes_stay = blends.all_changes(
    before.blends,
    (_, was, now) => was is none or now is none or was?.recipe == now?.recipe,
  )
  kept_recipes = tx.keeps_rule("what went into a blend never changes", recipes_stay)
  proved require kept_recipes

  farms_stay = lots.all_changes(
    before.lots,
    (_, was, now) => (was?.used else 0) == 0 or was?.farm_id == now?.farm_id,
  )
  kept_farms = tx.keeps_rule("a lot that's in a blend stays with its farm", farms_stay)
  proved require kept_farms
}

fn rules_for_consent(before: State, after: State, edit tx: saved_state.Tx) {
  State { approvals, stories, choices, buyers, .. } = after
  seat = before.seats.get(tx.user_id)

  is_own_farm = approvals.all_changes(before.approvals, (key, _, _) => seat == Seat.farm(key.0))
    and stories.all_changes(before.stories, (farm_id, _, _) => seat == Seat.farm(farm_id))
  kept_own_farm = tx.keeps_rule("only a farm's own farmers speak for it", is_own_farm)
  proved require kept_own_farm

  is_recorded = approvals.all_changes(
    before.approvals,
    (key, _, _) => choices.count_under(key.0) > before.choices.count_under(key.0),
  ) and choices.all_old_rows(before.choices, _ => false)
  kept_recorded = tx.keeps_rule("each choice is recorded for good", is_recorded)
  proved require kept_recorded

  approved_stay = buyers.all_changes(
    before.buyers,
    (id, was, _) => was is none or approvals.count_by(it => it.buyer, id) == 0,
  )
  kept_approved = tx.keeps_rule("an approved buyer stays the same company", approved_stay)
  proved require kept_approved
}

fn check_weights(before: State, after: State, edit checks: saved_state.Checks) {
  State { lots, blends, portions, .. } = after

  // A Lot's type keeps `used` within its weight, so no lot supplies more than it weighs.
  lots_add_up = portions.totals_match(
    before.portions,
    key: portion => portion.lot_id,
    amount: portion => portion.left,
    totals: lots,
    totals_before: before.lots,
    total: lot => lot.used,
  )
  checks.guard_rule("each gram that has left a lot is in exactly one blend", lots_add_up)

  blends_add_up = portions.totals_match(
    before.portions,
    key: portion => portion.blend,
    amount: portion => portion.grams,
    totals: blends,
    totals_before: before.blends,
    total: blend => blend.grams,
  )
  checks.guard_rule("a blend's portions add up to its weight", blends_add_up)

  draws_add_up = portions.totals_match(
    before.portions,
    key: portion => portion.parent_id else "",
    amount: portion => if portion.parent_id is none { 0 } else { Int(portion.grams) },
    totals: portions,
    totals_before: before.portions,
    total: portion => portion.grams - portion.left,
  )
  checks.guard_rule("a blend has lost just what later blends took", draws_add_up)
}

// A private row with the wrong owner would be shown to another farm's buyers.
fn check_owners(before: State, after: State, edit checks: saved_state.Checks) {
  State { identities, stories, lots, labels, .. } = after

  owns_identity = identities.all_changes(
    before.identities,
    (id, _, row) => row is none or row?.owner == id,
  ) and stories.all_changes(before.stories, (id, _, row) => row is none or row?.owner == id)
  kept_owners = checks.keeps_rule("what names a farm is private to that farm", owns_identity)
  proved require kept_owners

  owns_labels = labels.all_changes(
    before.labels,
    (id, _, row) => row?.owner == lots.get(id)?.farm_id,
  ) and lots.all_changes(before.lots, (id, _, lot) => lot?.farm_id == labels.get(id)?.owner)
  checks.guard_rule("a lot's label is private to its farm", owns_labels)
}
