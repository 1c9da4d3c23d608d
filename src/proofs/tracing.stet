// A view depends only on what its viewer may see. secrecy.stet says the same of each query.
part of tracing

pub spec fn look_alike(one: State, other: State, viewer: Viewer) -> Bool {
  identical(one.portions, other.portions)
    and identical(one.deliveries, other.deliveries)
    and identical(one.parcels, other.parcels)
    and identical(one.lots, other.lots)
    and identical(one.farms, other.farms)
    and (every number: Int {
      one.blends.row(number)?.product == other.blends.row(number)?.product
        and one.blends.row(number)?.made_on == other.blends.row(number)?.made_on
        and one.blends.row(number)?.grams == other.blends.row(number)?.grams
    })
    and every id: Text {
      identical(access.label(one, viewer, id), access.label(other, viewer, id))
        and identical(access.identity(one, viewer, id), access.identity(other, viewer, id))
        and identical(access.story(one, viewer, id), access.story(other, viewer, id))
    }
}

pub proof fn traces_agree(one: State, other: State, viewer: Viewer, number: Int) {
  require look_alike(one, other, viewer)
  claim if trace_of(one, viewer, number) returns first
      and trace_of(other, viewer, number) returns second {
    identical(first, second)
  }

  if trace_of(one, viewer, number) returns first
      and trace_of(other, viewer, number) returns second {
    prove identical(one.portions_of(number), other.portions_of(number))
    strands_agree(one, other, viewer, one.portions_of(number))
    prove identical(first.strands, second.strands)
    prove identical(first.blends, second.blends)
    prove identical(first.farms, second.farms)
  }
}

proof fn strands_agree(one: State, other: State, viewer: Viewer, held: [(Text, Portion)]) {
  require look_alike(one, other, viewer)
  claim if as_strands(one, viewer, held) returns first
      and as_strands(other, viewer, held) returns second {
    identical(first, second)
  }
}

// Whether `totals` has one share for each lot in `held`, which weighs all of that lot's together.
spec fn adds_up_by_lot(held: [Share], groups: Map<Text, List<Share>>, totals: [Share]) -> Bool {
  (every share in held { groups.has(share.lot_id) })
    and (every id, group in groups { identical(group, held.filter(it => it.lot_id == id)) })
    and totals.size == groups.size
    and every i in 0..totals.size {
      totals[i].lot_id == groups.entry_list()[i].key
        and totals[i].grams == groups.entry_list()[i].value.sum(it => it.grams)
    }
}

proof fn totals_keep_weights(
  held: [Share],
  groups: Map<Text, List<Share>>,
  totals: [Share],
  counts: fn(Text) -> Bool,
) {
  require adds_up_by_lot(held, groups, totals)
  claim share_weight(totals, counts) == share_weight(held, counts)

  sum_by_groups(held, it => it.lot_id, groups, it => if counts(it.lot_id) { it.grams } else { 0 })
  prove every entry in groups.entry_list() {
    share_weight(entry.value, counts)
      == if counts(entry.key) { entry.value.sum(it => it.grams) } else { 0 }
  }

  prove share_weight(totals, counts)
    == groups.entry_list().sum(it => share_weight(it.value, counts))
}

pub proof fn delivered_strands_agree(
  one: State,
  other: State,
  viewer: Viewer,
  notes: [DeliveryNote],
) {
  require look_alike(one, other, viewer)
  claim if strands_delivered(one, viewer, notes) returns first
      and strands_delivered(other, viewer, notes) returns second {
    identical(first, second)
  }

  if strands_delivered(one, viewer, notes) returns _
      and strands_delivered(other, viewer, notes) returns _ {
    lot_strands_agree(one, other, viewer, shares_in(one, notes))
  }
}

proof fn lot_strands_agree(one: State, other: State, viewer: Viewer, held: [Share]) {
  require look_alike(one, other, viewer)
  claim if lot_strands(one, viewer, held) returns first
      and lot_strands(other, viewer, held) returns second {
    identical(first, second)
  }
}

pub proof fn farms_agree(one: State, other: State, viewer: Viewer, strands: [Strand]) {
  require look_alike(one, other, viewer)
  claim if farms_in(one, viewer, strands) returns first
      and farms_in(other, viewer, strands) returns second {
    identical(first, second)
  }
}
