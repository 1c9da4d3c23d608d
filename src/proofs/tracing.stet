// A view depends only on what its viewer may see. secrecy.stet says the same of each query.
part of tracing

pub spec fn look_alike(one: State, other: State, viewer: Viewer) -> Bool {
  identical(one.portions, other.portions)
    and identical(one.deliveries, other.deliveries)
    and identical(one.parcels, other.parcels)
    and identical(one.lots, other.lots)
    and identical(one.farms, other.farms)
    and (every number: Int {
      one.blends.row(number)?.product == other.blends.row(number)?.product
        and one.blends.row(number)?.made_on == other.blends.row(number)?.made_on
        and one.blends.row(number)?.grams == other.blends.row(number)?.grams
    })
    and every id: Text {
      identical(access.label(one, viewer, id), access.label(other, viewer, id))
        and identical(access.identity(one, viewer, id), access.identity(other, viewer, id))
        and identical(access.story(one, viewer, id), access.story(other, viewer, id))
    }
}

pub proof fn traces_agree(one: State, other: State, viewer: Viewer, number: Int) {
  require look_alike(one, other, viewer)
  claim if trace_of(one, viewer, number) returns first
      and trace_of(other, viewer, number) returns second {
    identical(first, second)
  }

  if trace_of(one, viewer, number) returns first
      and trace_of(other, viewer, number) returns second {
    prove identical(one.portions_of(number), other.portions_of(number))
    strands_agree(one, other, viewer, one.portions_of(number))
    prove identical(first.strands, second.strands)
    prove identical(first.blends, second.blends)
    prove identical(first.farms, second.farms)
  }
}

proof fn strands_agree(one: State, other: State, viewer: Viewer, held: [(Text, Portion)]) {
  require look_alike(one, other, viewer)
  claim if as_strands(one, viewer, held) returns first
      and as_strands(other, viewer, held) returns second {
    identical(first, second)
  }
}

pub proof fn delivered_strands_agree(
  one: State,
  other: State,
  viewer: Viewer,
  notes: [DeliveryNote],
) {
  require look_alike(one, other, viewer)
  claim if strands_delivered(one, viewer, notes) returns first
      and strands_delivered(other, viewer, notes) returns second {
    identical(first, second)
  }

  if strands_delivered(one, viewer, notes) returns _
      and strands_delivered(other, viewer, notes) returns _ {
    prove identical(weights_by_lot(one, viewer, notes), weights_by_lot(other, viewer, notes))
    lot_strands_agree(one, other, viewer, weights_by_lot(one, viewer, notes))
  }
}

proof fn lot_strands_agree(one: State, other: State, viewer: Viewer, by_lot: Map<Text, Int>) {
  require look_alike(one, other, viewer)
  claim if lot_strands(one, viewer, by_lot) returns first
      and lot_strands(other, viewer, by_lot) returns second {
    identical(first, second)
  }
}

pub proof fn farms_agree(one: State, other: State, viewer: Viewer, strands: [Strand]) {
  require look_alike(one, other, viewer)
  claim if farms_in(one, viewer, strands) returns first
      and farms_in(other, viewer, strands) returns second {
    identical(first, second)
  }
}
