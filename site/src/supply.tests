import time
import ../../share/traces { NamedFarm, NamedLot, Origin }

// Blend 1 went into the batch twice: directly, and by way of blend 2.
pub fn sample_trace() -> Trace {
  tags = [1, 2, 3].map(number => BlendTag {
    number,
    product: :beans,
    made_on: time.date(Moment.epoch()),
  })

  (first, second) = (luz_lot("LUZ-1"), luz_lot("LUZ-2"))
  Trace {
    batch: tags[2],
    grams: 1_000,
    strands: [
      Strand { origin: Origin { country: :ghana }, route: [], grams: 100 },
      Strand { origin: first, route: [1], grams: 150 },
      Strand { origin: Origin { country: :peru }, route: [1], grams: 50 },
      Strand { origin: first, route: [2, 1], grams: 300 },
      Strand { origin: Origin { country: :peru }, route: [2, 1], grams: 100 },
      Strand { origin: second, route: [2], grams: 300 },
    ],
    blends: tags[..2],
    farms: [NamedFarm { id: "luz", name: "Finca Luz", region: "Piura", story: "" }],
  }
}

// Each of these is a farm of its own, whose cocoa came through `depth` blends before the batch.
// Farms that are on the same `line` share those blends.
pub data DrawnFarm { line: Bool, depth: u8, grams: u16 }

// A batch of just `stages` stages, with `repeats` times as many farms as are drawn, and one more.
pub fn drawn_trace(stages: Int, drawn: [DrawnFarm], repeats: Int = 1) -> Trace {
  var all = [DrawnFarm { line: true, depth: u8(stages - 1), grams: 1 }].list()
  for _ in 0..repeats { all.extend(drawn) }
  strands = List.filled_by(all.size, n => Strand {
    origin: Origin { country: :peru, lot: NamedLot { farm_id: "{n}", label: "L-{n}" } },
    route: List.filled_by(Int(all[n].depth) % stages, step => if all[n].line {
      99 - step
    } else {
      49 - step
    }),
    grams: Int(all[n].grams) + 1,
  })

  tags = List.filled_by(101, number => BlendTag {
    number,
    product: :beans,
    made_on: time.date(Moment.epoch()),
  })

  Trace {
    batch: tags[100],
    grams: weight_of(strands),
    strands,
    blends: tags[..100],
    farms: List.filled_by(all.size, n => NamedFarm {
      id: "{n}",
      name: "Farm {n}",
      region: "Piura",
      story: "",
    }),
  }
}

fn luz_lot(label: Str) -> Origin {
  Origin { country: :peru, lot: NamedLot { farm_id: "luz", label } }
}

fn describe(branch: Branch) -> Text {
  match branch.node {
    :blend(tag) => "#{tag.number} {branch.grams} ({branch.children.map(describe).join(", ")})"
    :supply(supply) => "{supply.supplier.id()} {branch.grams}"
  }
}

expect describe(tree_of(sample_trace()))
  == "#3 1000 (#2 700 (#1 400 (luz 300, peru 100), luz 300), #1 200 (luz 150, peru 50), ghana 100)"

test "a farm's total has all its lots, by every route" {
  supplies = by_supplier(sample_trace().strands, sample_trace().farms)
  expect supplies.map(it => "{it.name}, {it.place()}: {it.grams}")
    == ["Finca Luz, Piura, Peru: 750", "Unnamed farms, Peru: 150", "Unnamed farms, Ghana: 100"]
  expect supplies[0].lots.map(lot => "{lot.label} {lot.grams}") == ["LUZ-1 450", "LUZ-2 300"]
}

expect by_country(sample_trace().strands).map(it => (it.grams, it.named_grams))
  == [(900, 750), (100, 0)]
