import random
import test_tabs { css }
import server/scenarios { TestClient }
import ./account { signed_in }
import ./blends { blending, of_blend, of_lot }
import ./farms { add_farm }
import ./lots { add_lot, day, listed_lot }
import ./main { play }
import ./releases
import ./state { Lot, Source }

// ## Answers that were worked out by hand

// What staff see in a blend, with the heaviest share first.
fn contents(staff: TestClient, number: Int) -> Text {
  strands = staff.send(Server.releases.preview(number, none)).strands
  named = strands.map(it => (it.origin.lot?.label else panic("staff see every label"), it.grams))
  named.sorted().sorted_by(it => -it.1).map(((label, grams)) => "{label} {grams}").join(", ")
}

// Makes a blend of part of another, and returns its contents.
fn take_part(staff: TestClient, number: Int, grams: Int) -> Text {
  contents(staff, staff.send(blending([of_blend(number, grams)])))
}

// Records the lots A, B and so on, and blends them whole, listed in `order`.
fn blend_whole(staff: TestClient, weights: [Int], order: [Int]) -> Int {
  farm_id = add_farm(staff, "Finca Luz", :peru)
  ids = List.filled_by(weights.size, at => add_lot(staff, farm_id, labels[at], weights[at]))
  staff.send(blending(order.map(at => of_lot(ids[at], weights[at]))))
}

test "the spare grams go to the largest fractions, in any order" with scenarios {
  order = each([0, 1, 2], [0, 2, 1], [1, 0, 2], [1, 2, 0], [2, 0, 1], [2, 1, 0])
  play(() => {
    staff = signed_in("admin")
    expect take_part(staff, blend_whole(staff, [70, 19, 11], order), 10) == "A 7, B 2, C 1"
  })
}

test "a tiny share stays behind until its turn comes" with scenarios {
  play(() => {
    staff = signed_in("admin")
    blend = blend_whole(staff, [999, 1], [0, 1])
    expect take_part(staff, blend, 100) == "A 100"
    expect take_part(staff, blend, 900) == "A 899, B 1"
  })
}

test "equal lots take turns at the spare gram" with scenarios {
  play(() => {
    staff = signed_in("admin")
    blend = blend_whole(staff, [100, 100, 100], [2, 1, 0])
    expect take_part(staff, blend, 100) == "A 34, B 33, C 33"
    expect take_part(staff, blend, 100) == "B 34, A 33, C 33"
    expect take_part(staff, blend, 100) == "C 34, A 33, B 33"
  })
}

test "a line that uses rework records 100 batches, wherever it's listed" with scenarios, test_tabs {
  set_time_limit(2m)
  is_rework_first = each(false, true)
  play(() => {
    staff = signed_in("admin")
    farm_id = add_farm(staff, "Finca Luz", :peru)
    _ = staff.send(blending([of_lot(add_lot(staff, farm_id, "R-1", 500_000), 500_000)]))
    for n in 2..=100 {
      fresh = of_lot(add_lot(staff, farm_id, "R-{n}", 475_000), 475_000)
      rework = of_blend(n - 1, 25_000)
      expect staff.send(blending(if is_rework_first { [rework, fresh] } else { [fresh, rework] }))
        == n
    }

    expect contents(staff, 1) == "R-1 500000"
    expect contents(staff, 2) == "R-2 475000, R-1 25000"
    expect contents(staff, 3) == "R-3 475000, R-2 23750, R-1 1250"
    expect contents(staff, 4) == "R-4 475000, R-3 23750, R-2 1188, R-1 62"
    for n in 5..=100 {
      expect contents(staff, n)
        == "R-{n} 475000, R-{n - 1} 23750, R-{n - 2} 1188, R-{n - 3} 59, R-{n - 4} 3"
    }

    expect staff.open_tab("/blends/26").texts(css("svg .blend:not(.batch) .minor")).sorted()
      == ["B-0022 · 3 g", "B-0023 · 62 g", "B-0024 · 1’250 g", "B-0025 · 25’000 g"]
  })
}

test "a blend that was saved with other rounding keeps its weights, and its line goes on" {
  // Each is a lot's number, and the grams of it in batch 25. R-1's route is as long as one can be.
  saved = [(25, 475_000), (24, 23_750), (23, 1_187), (22, 59), (21, 3), (1, 1)]
  var db = State {}, tx = saved_state.fake_tx("ann", Moment.epoch())
  for (lot, grams) in saved {
    route = List.filled_by(25 - lot, back => 24 - back)
    portion = Portion { blend: 25, lot_id: lot.zero_pad(2), route, grams, left: grams }
    db.portions.insert(tx.new_id(), portion)
  }

  db.lots.insert("26", Lot { farm_id: "luz", received_on: day("2027-02-01"), grams: 475_000 })
  pour(edit db, edit tx, 26, of_lot("26", 475_000))
  pour(edit db, edit tx, 26, of_blend(25, 25_000))
  expect portions_of(db, 25).map(it => "{it.lot_id} {it.grams}")
    == ["25 475000", "24 23750", "23 1187", "22 59", "21 3", "01 1"]
  expect portions_of(db, 26).map(it => "{it.lot_id} {it.grams}")
    == ["26 475000", "25 23750", "24 1188", "23 59", "22 3"]
}

fn portions_of(db: State, number: Int) -> List<Portion> {
  db.portions.all_with_key(it => it.blend, number).values()
}

// ## Against a plain model, which keeps each blend's mixture in fractions of a gram

const labels: List<Text> = ["A", "B", "C"]

// A lot or a blend. `mixture` is the fraction of it that's from each of the three lots.
data Vat { source: Source, left: Int, mixture: List<F64>, recipe: List<Ingredient> = [] }

// How many sevenths to take of what's left in a vat. Eight is too many.
type Sevenths = Int where 1 <= it <= 8

data Scoop { vat: u8, sevenths: Sevenths }
type Step = mix(Scoop, Scoop) | delete_last
type Steps = List<Step> where it.size <= 10

fn mix(staff: TestClient, edit vats: List<Vat>, scoops: [Scoop]) {
  chosen = scoops.map(scoop => Int(scoop.vat) % vats.size)
  recipe = List.filled_by(2, i => Ingredient {
    source: vats[chosen[i]].source,
    grams: max(1, vats[chosen[i]].left * scoops[i].sevenths / 7),
  })

  if chosen[0] == chosen[1] or [0, 1].any(i => recipe[i].grams > vats[chosen[i]].left) {
    expect staff.send(blending(recipe)) fails e and e.kind is :invalid
    return
  }

  grams = recipe[0].grams + recipe[1].grams
  var mixture = List.filled(3, 0.0)
  for i, at in chosen {
    vats[at].left -= recipe[i].grams
    for lot in 0..3 {
      mixture[lot] += vats[at].mixture[lot] * F64(recipe[i].grams) / F64(grams)
    }
  }

  vats.push(Vat { source: :blend(staff.send(blending(recipe))), left: grams, mixture, recipe })
}

fn delete_last(staff: TestClient, edit vats: List<Vat>) {
  some(:blend(number)) = vats.last()?.source else return
  staff.send(Server.blends.delete(number))
  for ingredient in (vats.pop() else never).recipe {
    for edit vat in vats {
      if vat.source == ingredient.source { vat.left += ingredient.grams }
    }
  }
}

// Makes a batch of all that's left in a blend, and returns how much of each lot it's shown to have.
fn drain(staff: TestClient, number: Int, left: Int) -> List<Int> {
  batch = staff.send(blending([of_blend(number, left)]))
  strands = staff.send(Server.releases.preview(batch, none)).strands
  labels.map(label => strands.filter(it => it.origin.lot?.label == label).sum(it => it.grams))
}

test "the last batches show each lot in proportion, and together exactly what it gave" (
  steps: Steps,
  is_tiny: Bool,
) with scenarios {
  set_time_limit(5m)
  compare_with_model(steps, is_tiny)
}

// Generated steps are often too few to take from one blend twice, which is where rounding matters.
test "the same holds after ten blends in a row" with scenarios {
  set_time_limit(5m)
  var dice = random.new(each(0..15)), steps = List<Step>()
  for _ in 0..10 { steps.push(:mix(roll(edit dice), roll(edit dice))) }
  compare_with_model(steps, each(true, false))
}

fn roll(edit dice: random.Rng) -> Scoop {
  Scoop { vat: u8(dice.below(256)), sevenths: dice.below(6) + 1 }
}

fn compare_with_model(steps: [Step], is_tiny: Bool) {
  play(() => {
    staff = signed_in("admin")
    farm_id = add_farm(staff, "Finca Luz", :peru)
    weight = if is_tiny { 10 } else { 1_000_003 }
    ids = labels.map(label => add_lot(staff, farm_id, label, weight))
    var vats = List.filled_by(3, lot => Vat {
      source: :lot(ids[lot]),
      left: weight,
      mixture: List.filled_by(3, other => if other == lot { 1.0 } else { 0.0 }),
    })

    for step in steps {
      match step {
        :mix(first, second) => mix(staff, edit vats, [first, second])
        :delete_last => delete_last(staff, edit vats)
      }
    }

    var shown = [0, 0, 0]
    for vat in vats {
      :blend(number) = vat.source else continue
      if vat.left == 0 { continue }
      for lot, grams in drain(staff, number, vat.left) {
        // Each route is rounded at each step.
        expect (F64(grams) - vat.mixture[lot] * F64(vat.left)).abs() < 50.0
        shown[lot] += grams
      }
    }

    for lot, id in ids {
      expect shown[lot] == weight - vats[lot].left and listed_lot(staff, id).left == vats[lot].left
    }
  })
}
