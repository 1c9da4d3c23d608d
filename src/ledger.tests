// Compares the ledger with a plain model, which keeps each blend's mixture in fractions of a gram.
import random
import server/scenarios { TestClient }
import ./account { signed_in }
import ./blends { blending, of_blend }
import ./farms { add_farm }
import ./lots { add_lot, listed_lot }
import ./main { play }
import ./releases
import ./state { Source }

const labels: List<Text> = ["A", "B", "C"]

// A lot or a blend. `mixture` is the fraction of it that's from each of the three lots.
data Vat { source: Source, left: Int, mixture: List<F64>, recipe: List<Ingredient> = [] }

// How many sevenths to take of what's left in a vat. Eight is too many.
type Sevenths = Int where 1 <= it <= 8

data Scoop { vat: u8, sevenths: Sevenths }
type Step = mix(Scoop, Scoop) | delete_last
type Steps = List<Step> where it.size <= 10

fn mix(staff: TestClient, edit vats: List<Vat>, scoops: [Scoop]) {
  chosen = scoops.map(scoop => Int(scoop.vat) % vats.size)
  recipe = List.filled_by(2, i => Ingredient {
    source: vats[chosen[i]].source,
    grams: max(1, vats[chosen[i]].left * scoops[i].sevenths / 7),
  })

  if chosen[0] == chosen[1] or [0, 1].any(i => recipe[i].grams > vats[chosen[i]].left) {
    expect staff.send(blending(recipe)) fails e and e.kind is :invalid
    return
  }

  grams = recipe[0].grams + recipe[1].grams
  var mixture = List.filled(3, 0.0)
  for i, at in chosen {
    vats[at].left -= recipe[i].grams
    for lot in 0..3 {
      mixture[lot] += vats[at].mixture[lot] * F64(recipe[i].grams) / F64(grams)
    }
  }

  vats.push(Vat { source: :blend(staff.send(blending(recipe))), left: grams, mixture, recipe })
}

fn delete_last(staff: TestClient, edit vats: List<Vat>) {
  some(:blend(number)) = vats.last()?.source else return
  staff.send(Server.blends.delete(number))
  for ingredient in (vats.pop() else never).recipe {
    for edit vat in vats {
      if vat.source == ingredient.source { vat.left += ingredient.grams }
    }
  }
}

// Makes a batch of all that's left in a blend, and returns how much of each lot it's shown to have.
fn drain(staff: TestClient, number: Int, left: Int) -> List<Int> {
  batch = staff.send(blending([of_blend(number, left)]))
  strands = staff.send(Server.releases.preview(batch, none)).strands
  labels.map(label => strands.filter(it => it.origin.lot?.label == label).sum(it => it.grams))
}

test "the last batches show each lot in proportion, and together exactly what it gave" (
  steps: Steps,
  is_tiny: Bool,
) with scenarios {
  set_time_limit(5m)
  compare_with_model(steps, is_tiny)
}

// Generated steps are often too few to take from one blend twice, which is where rounding matters.
test "the same holds after ten blends in a row" with scenarios {
  set_time_limit(5m)
  var dice = random.new(each(0..15)), steps = List<Step>()
  for _ in 0..10 { steps.push(:mix(roll(edit dice), roll(edit dice))) }
  compare_with_model(steps, each(true, false))
}

fn roll(edit dice: random.Rng) -> Scoop {
  Scoop { vat: u8(dice.below(256)), sevenths: dice.below(6) + 1 }
}

fn compare_with_model(steps: [Step], is_tiny: Bool) {
  play(() => {
    staff = signed_in("admin")
    farm_id = add_farm(staff, "Finca Luz", :peru)
    weight = if is_tiny { 10 } else { 1_000_003 }
    ids = labels.map(label => add_lot(staff, farm_id, label, weight))
    var vats = List.filled_by(3, lot => Vat {
      source: :lot(ids[lot]),
      left: weight,
      mixture: List.filled_by(3, other => if other == lot { 1.0 } else { 0.0 }),
    })

    for step in steps {
      match step {
        :mix(first, second) => mix(staff, edit vats, [first, second])
        :delete_last => delete_last(staff, edit vats)
      }
    }

    var shown = [0, 0, 0]
    for vat in vats {
      :blend(number) = vat.source else continue
      if vat.left == 0 { continue }
      for lot, grams in drain(staff, number, vat.left) {
        // Each route is rounded at each step.
        expect (F64(grams) - vat.mixture[lot] * F64(vat.left)).abs() < 50.0
        shown[lot] += grams
      }
    }

    for lot, id in ids {
      expect shown[lot] == weight - vats[lot].left and listed_lot(staff, id).left == vats[lot].left
    }
  })
}
