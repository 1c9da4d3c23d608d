import random
import test_tabs { css }
import server/scenarios { TestClient }
import ./blends
import ./helpers/accounts { signed_in }
import ./helpers/records {
  add_farm, add_lot, add_rework_line, blending, day, listed_lot, of_blend, of_lot,
}
import ./helpers/strands { contents, describe, take_part }
import ./helpers/vats { Scoop, ModelPortion, Vat, put_back, roll }
import ./main { play }
import ./releases
import ./state { Lot }

// ## Answers that were worked out by hand

// Records the lots A, B and so on, and blends them whole, listed in `order`.
fn blend_whole(staff: TestClient, weights: [Int], order: [Int]) -> Int {
  farm_id = add_farm(staff, "Finca Luz", :peru)
  ids = List.filled_by(weights.size, at => add_lot(staff, farm_id, labels[at], weights[at]))
  staff.send(blending(order.map(at => of_lot(ids[at], weights[at]))))
}

test "the spare grams go to the largest fractions, in any order" with scenarios {
  order = each([0, 1, 2], [0, 2, 1], [1, 0, 2], [1, 2, 0], [2, 0, 1], [2, 1, 0])
  play(() => {
    staff = signed_in("admin")
    expect take_part(staff, blend_whole(staff, [70, 19, 11], order), 10) == "A 7, B 2, C 1"
  })
}

test "a tiny portion stays behind until its turn comes" with scenarios {
  play(() => {
    staff = signed_in("admin")
    blend = blend_whole(staff, [999, 1], [0, 1])
    expect take_part(staff, blend, 100) == "A 100"
    expect take_part(staff, blend, 900) == "A 899, B 1"
  })
}

test "equal lots take turns at the spare gram" with scenarios {
  play(() => {
    staff = signed_in("admin")
    blend = blend_whole(staff, [100, 100, 100], [2, 1, 0])
    expect take_part(staff, blend, 100) == "A 34, B 33, C 33"
    expect take_part(staff, blend, 100) == "B 34, A 33, C 33"
    expect take_part(staff, blend, 100) == "C 34, A 33, B 33"
  })
}

test "a tie goes to fewer blends, then the lot recorded first, then the lower nearest blend"
    with scenarios {
  is_reversed = each(false, true)
  play(() => {
    staff = signed_in("admin")
    farm_id = add_farm(staff, "Finca Luz", :peru)

    // Z is recorded first, though A comes first by its label and by its date.
    z = add_lot(staff, farm_id, "Z", 10, on: "2027-02-05")
    a = add_lot(staff, farm_id, "A", 10, on: "2027-02-01")
    for ingredient in [of_lot(a, 1), of_lot(z, 2), of_lot(z, 1), of_blend(3, 1), of_blend(2, 1)] {
      _ = staff.send(blending([ingredient]))
    }

    recipe: List<Ingredient> = [
      of_blend(5, 1),
      of_blend(1, 1),
      of_lot(a, 1),
      of_blend(4, 1),
      of_blend(2, 1),
    ]
    mixed = staff.send(blending(if is_reversed { recipe.reversed() } else { recipe }))
    for expected in [
      "A 1 via 6",
      "Z 1 via 6 via 2",
      "A 1 via 6 via 1",
      "Z 1 via 6 via 4 via 3",
      "Z 1 via 6 via 5 via 2",
    ] {
      gram = staff.send(blending([of_blend(mixed, 1)]))
      expect describe(staff.send(Server.releases.preview(gram, none)).strands) == [expected]
    }
  })
}

test "a line that uses rework records 100 batches, wherever it's listed" with scenarios, test_tabs {
  set_time_limit(2m)
  is_rework_first = each(false, true)
  play(() => {
    staff = signed_in("admin")
    add_rework_line(staff, add_farm(staff, "Finca Luz", :peru), 100, 25_000, is_rework_first)
    expect contents(staff, 1) == "R-1 500000"
    expect contents(staff, 2) == "R-2 475000, R-1 25000"
    expect contents(staff, 3) == "R-3 475000, R-2 23750, R-1 1250"
    expect contents(staff, 4) == "R-4 475000, R-3 23750, R-2 1188, R-1 62"
    for n in 5..=100 {
      expect contents(staff, n)
        == "R-{n} 475000, R-{n - 1} 23750, R-{n - 2} 1188, R-{n - 3} 59, R-{n - 4} 3"
    }

    expect staff.open_tab("/blends/26").texts(css("svg .blend:not(.batch) .minor")).sorted()
      == ["B-0022 · 3 g", "B-0023 · 62 g", "B-0024 · 1’250 g", "B-0025 · 25’000 g"]
  })
}

test "a blend that was saved with other rounding keeps its weights, and its line goes on" {
  // Each is a lot's number, and the grams of it in batch 25. R-1's route is as long as one can be.
  saved = [(25, 475_000), (24, 23_750), (23, 1_187), (22, 59), (21, 3), (1, 1)]
  var db = State {}, tx = saved_state.fake_tx("ann", Moment.epoch())
  for (lot, grams) in saved {
    route = List.filled_by(25 - lot, back => 24 - back)
    portion = Portion { blend: 25, lot_id: lot.zero_pad(2), route, grams, left: grams }
    db.portions.insert(tx.new_id(), portion)
  }

  db.lots.insert("26", Lot { farm_id: "luz", received_on: day("2027-02-01"), grams: 475_000 })
  pour(edit db, edit tx, 26, of_lot("26", 475_000))
  pour(edit db, edit tx, 26, of_blend(25, 25_000))
  expect portions_of(db, 25).map(it => "{it.lot_id} {it.grams}")
    == ["25 475000", "24 23750", "23 1187", "22 59", "21 3", "01 1"]
  expect portions_of(db, 26).map(it => "{it.lot_id} {it.grams}")
    == ["26 475000", "25 23750", "24 1188", "23 59", "22 3"]
}

test "the ledger itself gives all that's left of a lot or a blend, and refuses a gram more" {
  var db = State {}, tx = saved_state.fake_tx("ann", Moment.epoch())
  db.lots.insert("lot", Lot { farm_id: "luz", received_on: day("2027-02-01"), grams: 10, used: 3 })
  expect pour(edit db, edit tx, 1, of_lot("lot", 8)) fails e and e.message == too_little
  pour(edit db, edit tx, 1, of_lot("lot", 7))
  expect pour(edit db, edit tx, 2, of_blend(1, 8)) fails e and e.message == too_little
  pour(edit db, edit tx, 2, of_blend(1, 7))
  expect db.left_of_blend(1) == 0 and db.left_of_blend(2) == 7
}

fn portions_of(db: State, number: Int) -> List<Portion> {
  db.portions.all_with_key(it => it.blend, number).values()
}

// ## The order of a recipe

// Runs a line of 40 blends, each of a new lot and some of the two blends before it. `dice` picks
// the weights, and `shuffler` each recipe's order. It stops if a blend is refused.
fn run_line(take dice: random.Rng, take shuffler: random.Rng) -> List<List<(Text, Route, Grams)>> {
  var db = State {}, tx = saved_state.fake_tx("ann", Moment.epoch())
  var made = List<List<(Text, Route, Grams)>>()
  for number in 1..=40 {
    grams = dice.below(60) + 1
    db.lots.insert("{number}", Lot { farm_id: "luz", received_on: day("2027-02-01"), grams })
    var recipe: List<Ingredient> = [of_lot("{number}", grams)]
    for earlier in [number - 1, number - 2] {
      left = db.left_of_blend(earlier)
      if left > 0 { recipe.push(of_blend(earlier, dice.below(left) + 1)) }
    }

    shuffler.shuffle(edit recipe)
    for ingredient in recipe {
      pour(edit db, edit tx, number, ingredient) catch _ { return made }
    }

    made.push(portions_of(db, number).map(it => (it.lot_id, it.route, it.grams)).sorted())
  }

  made
}

test "the order of ingredients never changes a weight, or whether a blend is accepted" (seed: u16) {
  made = run_line(random.new(seed), random.new(1))
  expect made == run_line(random.new(seed), random.new(2))
  expect made.size >= 25  // No route can be too long before that.
}

// ## Against the plain model in helpers/vats.tests

const labels: List<Text> = ["A", "B", "C"]

type Step = mix(Scoop, Scoop) | delete_last
type Steps = List<Step> where it.size <= 10

fn mix(staff: TestClient, edit vats: List<Vat>, scoops: [Scoop]) {
  chosen = scoops.map(scoop => Int(scoop.vat) % vats.size)
  recipe = List.filled_by(2, i => Ingredient {
    source: vats[chosen[i]].source,
    grams: max(1, vats[chosen[i]].left() * scoops[i].sevenths / 7),
  })

  if chosen[0] == chosen[1] or [0, 1].any(i => recipe[i].grams > vats[chosen[i]].left()) {
    expect staff.send(blending(recipe)) fails e and e.kind is :invalid
    return
  }

  var mixture = List<ModelPortion>()
  for i, at in chosen { mixture.append(vats[at].take_out(recipe[i].grams)) }

  number = staff.send(blending(recipe))
  expect in_order(shown_in(staff, number)) == in_order(mixture)
  vats.push(Vat { source: :blend(number), portions: mixture })
}

fn delete_last(staff: TestClient, edit vats: List<Vat>) {
  some(:blend(number)) = vats.last()?.source else return
  staff.send(Server.blends.delete(number))
  deleted = vats.pop() else never
  put_back(edit vats, deleted.portions)
}

fn shown_in(staff: TestClient, number: Int) -> List<ModelPortion> {
  staff.send(Server.releases.preview(number, none)).strands.map(strand => ModelPortion {
    lot: labels.find_where(it => it == strand.origin.lot?.label) else panic("no such lot"),
    route: strand.route,
    grams: strand.grams,
  })
}

fn in_order(mixture: [ModelPortion]) -> List<ModelPortion> {
  mixture.sorted_by(it => (it.lot, it.route[..]))
}

test "the last batches show each lot in proportion, and together exactly what it gave" (
  steps: Steps,
  is_tiny: Bool,
) with scenarios {
  set_time_limit(5m)
  compare_with_model(steps, is_tiny)
}

// Generated steps are often too few to take from one blend twice, which is where rounding matters.
test "the same holds after ten blends in a row" with scenarios {
  set_time_limit(5m)
  var dice = random.new(each(0..15)), steps = List<Step>()
  for _ in 0..10 { steps.push(:mix(roll(edit dice), roll(edit dice))) }
  compare_with_model(steps, each(true, false))
}

fn compare_with_model(steps: [Step], is_tiny: Bool) {
  play(() => {
    staff = signed_in("admin")
    farm_id = add_farm(staff, "Finca Luz", :peru)
    weight = if is_tiny { 10 } else { 1_000_003 }
    ids = labels.map(label => add_lot(staff, farm_id, label, weight))
    var vats = List.filled_by(3, lot => Vat {
      source: :lot(ids[lot]),
      portions: [ModelPortion { lot, route: [], grams: weight }],
    })

    for step in steps {
      match step {
        :mix(first, second) => mix(staff, edit vats, [first, second])
        :delete_last => delete_last(staff, edit vats)
      }
    }

    // Make a batch of all that's left in each blend.
    var shown = [0, 0, 0]
    for edit vat in vats {
      :blend(number) = vat.source else continue
      if vat.left() == 0 { continue }
      batch = shown_in(staff, staff.send(blending([of_blend(number, vat.left())])))
      expect in_order(batch) == in_order(vat.take_out(vat.left()))
      for portion in batch { shown[portion.lot] += portion.grams }
    }

    for lot, id in ids {
      left = vats[lot].left()
      expect shown[lot] == weight - left and listed_lot(staff, id).left == left
    }
  })
}
