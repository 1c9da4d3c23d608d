// What the ledger's rows add up to. The claims about weights are made in these terms.
part of state

// What a lot or a blend can still supply.
pub spec fn State.left_in(self, source: Source) -> Int {
  match source {
    :lot(id) => if @lots.row(id) is some(lot) { lot.grams - lot.used } else { 0 }
    :blend(number) => @portions.sum(it => if it.blend == number { Int(it.left) } else { 0 })
  }
}

// What all of a blend's portions weigh.
pub spec fn State.poured_into(self, number: Int) -> Int {
  @portions.sum(it => if it.blend == number { Int(it.grams) } else { 0 })
}

// What all of a delivery's parcels weigh.
pub spec fn State.packed_into(self, number: Int) -> Int {
  @parcels.sum(it => if it.delivery == number { Int(it.grams) } else { 0 })
}

// How much of a lot's cocoa is in blends, counting each gram in the last one that it reached.
spec fn State.blended_of(self, lot_id: Text) -> Int {
  @portions.sum(it => if it.lot_id == lot_id { Int(it.left) } else { 0 })
}

// How much of a lot's cocoa is in deliveries.
spec fn State.delivered_of(self, lot_id: Text) -> Int {
  @parcels.sum(it => if it.lot_id == lot_id { Int(it.grams) } else { 0 })
}

// What deliveries have taken from a portion.
spec fn State.packed_from(self, portion_id: Text) -> Int {
  @parcels.sum(it => if it.portion_id == portion_id { Int(it.grams) } else { 0 })
}

// What later blends have taken from a portion.
spec fn State.drawn_from(self, portion_id: Text) -> Int {
  @portions.sum(it => if it.parent_id == portion_id { Int(it.grams) } else { 0 })
}

// Whether all that lots and portions have lost is in blends and deliveries, and nothing else is.
pub spec fn State.accounts_for_losses(self) -> Bool {
  every id: Text {
    lost = if @portions.row(id) is some(it) { it.grams - it.left } else { 0 }
    @blended_of(id) + @delivered_of(id) == (@lots.row(id)?.used else 0)
      and @drawn_from(id) + @packed_from(id) == lost
      and @packed_from(id) == (@portions.row(id)?.delivered else 0)
  }
}

// `State.rules` proves that every change keeps this true. `State.invariants` tests the same
// sums, which covers the rows that another build saved.
pub spec fn State.is_balanced(self) -> Bool {
  @accounts_for_losses() and every number: Int {
    @poured_into(number) == (@blends.row(number)?.grams else 0)
      and @packed_into(number) == (@deliveries.row(number)?.grams else 0)
  }
}

pub proof fn new_state_is_balanced() { claim State {}.is_balanced() }

// No lot, blend or part of a blend has supplied more than it weighs.
pub proof fn nothing_is_overdrawn(db: State, id: Text, number: Int) {
  require db.is_balanced()
  claim db.blended_of(id) + db.delivered_of(id) <= (db.lots.row(id)?.grams else 0)
  claim db.drawn_from(id) + db.packed_from(id) <= (db.portions.row(id)?.grams else 0)
  claim 0 <= db.left_in(:blend(number)) <= (db.blends.row(number)?.grams else 0)

  sum_le(
    db.portions.contents().entry_list(),
    row => if row.value.blend == number { Int(row.value.left) } else { 0 },
    row => if row.value.blend == number { Int(row.value.grams) } else { 0 },
  )
  prove db.left_in(:blend(number)) <= db.poured_into(number)
}

// Returns a blend's portions, each with its id.
pub fn State.portions_of(self, number: Int) -> List<(Text, Portion)> {
  claim every (id, portion) in result {
    identical(@portions.row(id), some(portion)) and portion.blend == number
  }

  claim every id, portion in @portions.contents() {
    portion.blend != number or any row in result { row.0 == id }
  }

  claim result.all_distinct(row => row.0)
  claim result.sum(row => Int(row.1.grams)) == @poured_into(number)
  claim result.sum(row => Int(row.1.left)) == @left_in(:blend(number))

  rows = @portions.all_with_key(it => it.blend, number).to_list()
  spec all = @portions.contents()
  proof sum_of_listed(all, rows, it => if it.blend == number { Int(it.grams) } else { 0 })
  proof sum_of_listed(all, rows, it => if it.blend == number { Int(it.left) } else { 0 })
  rows
}

// Returns a delivery's parcels, each with its id.
pub fn State.parcels_of(self, number: Int) -> List<(Text, Parcel)> {
  claim every (id, parcel) in result {
    identical(@parcels.row(id), some(parcel)) and parcel.delivery == number
  }

  claim every id, parcel in @parcels.contents() {
    parcel.delivery != number or any row in result { row.0 == id }
  }

  claim result.all_distinct(row => row.0)
  claim result.sum(row => Int(row.1.grams)) == @packed_into(number)

  rows = @parcels.all_with_key(it => it.delivery, number).to_list()
  spec all = @parcels.contents()
  proof sum_of_listed(all, rows, it => if it.delivery == number { Int(it.grams) } else { 0 })
  rows
}

// A sum over a whole table needs only the rows that add something to it.
proof fn sum_of_listed<V>(all: SpecMap<Text, V>, listed: [(Text, V)], amount: fn(V) -> Int) {
  require listed.all_distinct(row => row.0)
  require every (id, value) in listed { identical(all.get(id), some(value)) }
  require every id, value in all {
    amount(value) == 0 or any row in listed { row.0 == id }
  }

  claim all.entry_list().sum(row => amount(row.value)) == listed.sum(row => amount(row.1))
  decreases listed.size

  if listed.size > 0 {
    sum_of_listed(all.without(listed[listed.size - 1].0), listed[..listed.size - 1], amount)
  }
}
