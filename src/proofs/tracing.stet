// A view depends only on what its viewer may see. secrecy.stet says the same of each query.
part of tracing

pub spec fn look_alike(one: State, other: State, viewer: Viewer) -> Bool {
  identical(one.portions, other.portions)
    and identical(one.deliveries, other.deliveries)
    and identical(one.lots, other.lots)
    and identical(one.farms, other.farms)
    and (every number: Int {
      one.blends.row(number)?.product == other.blends.row(number)?.product
        and one.blends.row(number)?.made_on == other.blends.row(number)?.made_on
        and one.blends.row(number)?.grams == other.blends.row(number)?.grams
    })
    and every id: Text {
      identical(access.label(one, viewer, id), access.label(other, viewer, id))
        and identical(access.identity(one, viewer, id), access.identity(other, viewer, id))
        and identical(access.story(one, viewer, id), access.story(other, viewer, id))
    }
}

pub proof fn traces_agree(one: State, other: State, viewer: Viewer, number: Int) {
  require look_alike(one, other, viewer)
  claim if trace_of(one, viewer, number) returns first
      and trace_of(other, viewer, number) returns second {
    identical(first, second)
  }

  if trace_of(one, viewer, number) returns first
      and trace_of(other, viewer, number) returns second {
    prove identical(one.portions_of(number), other.portions_of(number))
    strands_agree(one, other, viewer, one.portions_of(number))
    prove identical(first.strands, second.strands)
    prove identical(first.blends, second.blends)
    prove identical(first.farms, second.farms)
  }
}

proof fn strands_agree(one: State, other: State, viewer: Viewer, held: [(Text, Portion)]) {
  require look_alike(one, other, viewer)
  claim if as_strands(one, viewer, held) returns first
      and as_strands(other, viewer, held) returns second {
    identical(first, second)
  }
}
