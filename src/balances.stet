// What the ledger's rows add up to. The claims about weights are made in these terms.
part of state

// What a lot or a blend can still supply.
pub spec fn State.left_in(self, source: Source) -> Int {
  match source {
    :lot(id) => if @lots.row(id) is some(lot) { lot.grams - lot.used } else { 0 }
    :blend(number) => @portions.sum(it => if it.blend == number { Int(it.left) } else { 0 })
  }
}

// Returns a blend's portions, each with its id.
pub fn State.portions_of(self, number: Int) -> List<(Text, Portion)> {
  claim every (id, portion) in result { identical(@portions.row(id), some(portion)) and portion.blend == number }
  claim result.all_distinct(row => row.0)
  claim result.sum(row => Int(row.1.left)) == @left_in(:blend(number))

  rows = @portions.all_with_key(it => it.blend, number).to_list()
  spec all = @portions.contents()
  proof sum_of_listed(all, rows, it => if it.blend == number { Int(it.left) } else { 0 })
  rows
}

// A sum over a whole table needs only the rows that add something to it.
proof fn sum_of_listed(all: SpecMap<Text, Portion>, listed: [(Text, Portion)], amount: fn(Portion) -> Int) {
  require listed.all_distinct(row => row.0)
  require every (id, portion) in listed { identical(all.get(id), some(portion)) }
  require every id, portion in all { amount(portion) == 0 or any row in listed { row.0 == id } }
  claim all.entry_list().sum(row => amount(row.value)) == listed.sum(row => amount(row.1))
  decreases listed.size

  if listed.size > 0 {
    sum_of_listed(all.without(listed[listed.size - 1].0), listed[..listed.size - 1], amount)
  } else {
    sum_bounds(all.entry_list(), row => amount(row.value), 0, 0)
  }
}
