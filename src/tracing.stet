// Traces cocoa back to its farms. A buyer's view and the staff's preview both come from here.
part proofs/tracing

import server/private_rows
import ../share/countries { Country }
import ../share/traces { BlendTag, DeliveryNote, NamedFarm, NamedLot, Origin, Strand, Trace }
import ./access { Audience, Viewer }
import ./state { Parcel, Portion, State }

spec fn country_of(db: State, lot_id: Text) -> Country? {
  db.farms.row(try db.lots.row(lot_id)?.farm_id)?.country
}

// A lot is named to just those who may know its farm. Anyone else sees it in its country's pool.
spec fn is_shown_as(db: State, audience: Audience, lot_id: Text, origin: Origin) -> Bool {
  if country_of(db, lot_id) != origin.country { return false }
  label = db.labels.row(lot_id) else return origin.lot is none
  if not access.may_know(db, audience, label.owner) { return origin.lot is none }

  origin.lot is some(named)
    and named.farm_id == db.lots.row(lot_id)?.farm_id
    and label.read(private_rows.read_as(label.owner)) is some(text)
    and named.label == text
}

// Whether each country, named lot and pool has just the grams that a blend's portions, `held`, have
// for it.
pub spec fn shows(
  db: State,
  audience: Audience,
  held: [(Text, Portion)],
  strands: [Strand],
) -> Bool {
  countries_agree = every country: Country {
    traces.country_weight(strands, country)
      == held.sum(((_, it)) => if country_of(db, it.lot_id) == country { Int(it.grams) } else { 0 })
  }

  routes_agree = every way: (Origin, List<Int>) {
    traces.route_weight(strands, way.0, way.1) == held.sum(((_, it)) => {
      if is_shown_as(db, audience, it.lot_id, way.0) and it.route == way.1 {
        Int(it.grams)
      } else {
        0
      }
    })
  }

  countries_agree and routes_agree and strands.all(it => it.grams > 0)
}

// The caller has checked that there's such a blend, and that the viewer may open it.
pub fn trace_of(db: State, viewer: Viewer, number: Int) -> Trace {
  claim result.batch.number == number
  claim db.blends.row(number) is some(batch) and result.strands.sum(it => it.grams) == batch.grams
  claim shows(db, viewer.audience, db.portions_of(number), result.strands)
  claim result.strands.all_distinct(it => (it.origin, it.route))
  claim traces.are_in_order(result.strands)

  blend = db.blends.get(number) else panic("the caller has found it")
  strands = strands_of(db, viewer, number)
  numbers = without_repeats(strands.flat_map(strand => strand.route))
  Trace {
    batch: tag_of(db, number),
    grams: blend.grams,
    strands,
    blends: numbers.map(earlier => tag_of(db, earlier)),
    farms: farms_in(db, viewer, strands),
    deliveries: access.deliveries_to(db, viewer, number),
  }
}

fn strands_of(db: State, viewer: Viewer, number: Int) -> List<Strand> {
  // So the `where` on a Trace never has to stop a view.
  claim if db.is_balanced() {
    result.sum(it => it.grams) == (db.blends.row(number)?.grams else 0)
  }

  claim shows(db, viewer.audience, db.portions_of(number), result)
  claim result.all_distinct(it => (it.origin, it.route))
  claim traces.are_in_order(result)

  traces.fold(as_strands(db, viewer, db.portions_of(number)))
}

fn as_strands(db: State, viewer: Viewer, held: [(Text, Portion)]) -> List<Strand> {
  claim result.sum(it => it.grams) == held.sum(row => Int(row.1.grams))
  claim shows(db, viewer.audience, held, result)

  held.map(((_, portion)) => Strand {
    origin: origin_of(db, viewer, portion.lot_id),
    route: portion.route,
    grams: portion.grams,
  })
}

// What some deliveries hold of the lots that `counts` picks.
spec fn delivered_weight(db: State, notes: [DeliveryNote], counts: fn(Text) -> Bool) -> Int {
  notes.sum(note => parcel_weight(db.parcels_of(note.number), counts))
}

spec fn parcel_weight(held: [(Text, Parcel)], counts: fn(Text) -> Bool) -> Int {
  held.sum(((_, it)) => if counts(it.lot_id) { Int(it.grams) } else { 0 })
}

spec fn lot_weight(by_lot: Map<Text, Int>, counts: fn(Text) -> Bool) -> Int {
  by_lot.entry_list().sum(it => if counts(it.key) { it.value } else { 0 })
}

// Whether each country, named lot and pool has just the grams that these deliveries have for it.
pub spec fn shows_delivered(
  db: State,
  audience: Audience,
  notes: [DeliveryNote],
  strands: [Strand],
) -> Bool {
  countries_agree = every country: Country {
    traces.country_weight(strands, country)
      == delivered_weight(db, notes, id => country_of(db, id) == country)
  }

  countries_agree and every origin: Origin {
    traces.origin_weight(strands, origin)
      == delivered_weight(db, notes, id => is_shown_as(db, audience, id, origin))
  }
}

// Returns one strand, with no route, for each named lot and pool in these deliveries.
pub fn strands_delivered(db: State, viewer: Viewer, notes: [DeliveryNote]) -> List<Strand> {
  claim result.sum(it => it.grams) == notes.sum(note => db.packed_into(note.number))

  // So the `where` on a Statement never has to stop one.
  claim if db.is_balanced() and notes.all(note => access.is_own_note(db, viewer.audience, note)) {
    result.sum(it => it.grams) == notes.sum(note => note.grams)
  }

  claim shows_delivered(db, viewer.audience, notes, result)
  claim traces.are_in_order(result)

  traces.fold(lot_strands(db, viewer, weights_by_lot(db, viewer, notes)))
}

// A lot can be in many deliveries, so it's added up first and looked up once. Only the claims
// use `viewer`.
fn weights_by_lot(db: State, viewer: Viewer, notes: [DeliveryNote]) -> Map<Text, Int> {
  claim result.values().sum() == notes.sum(it => db.packed_into(it.number))
  claim every country: Country {
    lot_weight(result, id => country_of(db, id) == country)
      == delivered_weight(db, notes, id => country_of(db, id) == country)
  }

  claim every origin: Origin {
    lot_weight(result, id => is_shown_as(db, viewer.audience, id, origin))
      == delivered_weight(db, notes, id => is_shown_as(db, viewer.audience, id, origin))
  }

  var by_lot = Map<Text, Int>()
  for at, note in notes {
    // The prover can guess these, but they tell a reader what the inner loop's build on.
    invariant by_lot.values().sum() == notes[..at].sum(it => db.packed_into(it.number))
    invariant every country: Country {
      lot_weight(by_lot, id => country_of(db, id) == country)
        == delivered_weight(db, notes[..at], id => country_of(db, id) == country)
    }

    invariant every origin: Origin {
      lot_weight(by_lot, id => is_shown_as(db, viewer.audience, id, origin))
        == delivered_weight(db, notes[..at], id => is_shown_as(db, viewer.audience, id, origin))
    }

    held = db.parcels_of(note.number)
    spec before = by_lot
    for done, (_, parcel) in held {
      invariant by_lot.values().sum()
        == before.values().sum() + held[..done].sum(row => Int(row.1.grams))
      invariant every country: Country {
        lot_weight(by_lot, id => country_of(db, id) == country)
          == lot_weight(before, id => country_of(db, id) == country)
            + parcel_weight(held[..done], id => country_of(db, id) == country)
      }

      invariant every origin: Origin {
        lot_weight(by_lot, id => is_shown_as(db, viewer.audience, id, origin))
          == lot_weight(before, id => is_shown_as(db, viewer.audience, id, origin))
            + parcel_weight(held[..done], id => is_shown_as(db, viewer.audience, id, origin))
      }

      by_lot.get_or_insert(parcel.lot_id, 0) += parcel.grams
    }
  }

  by_lot
}

fn lot_strands(db: State, viewer: Viewer, by_lot: Map<Text, Int>) -> List<Strand> {
  claim result.sum(it => it.grams) == by_lot.values().sum()
  claim every country: Country {
    traces.country_weight(result, country)
      == lot_weight(by_lot, id => country_of(db, id) == country)
  }

  claim every origin: Origin {
    traces.origin_weight(result, origin)
      == lot_weight(by_lot, id => is_shown_as(db, viewer.audience, id, origin))
  }

  by_lot.map((id, grams) => Strand { origin: origin_of(db, viewer, id), route: [], grams })
}

fn origin_of(db: State, viewer: Viewer, lot_id: Str) -> Origin {
  claim country_of(db, lot_id) == result.country
  claim every origin: Origin {
    is_shown_as(db, viewer.audience, lot_id, origin) == (origin == result)
  }

  farm_id = db.lots.get(lot_id)?.farm_id else panic("a lot that's in a blend isn't deleted")
  country = db.farms.get(farm_id)?.country else panic("farms aren't deleted")
  label = access.label(db, viewer, lot_id) else return Origin { country }
  Origin { country, lot: NamedLot { farm_id, label } }
}

// Returns the farms that these strands name.
pub fn farms_in(db: State, viewer: Viewer, strands: [Strand]) -> List<NamedFarm> {
  ids = without_repeats(strands.filter_map(strand => strand.origin.lot?.farm_id))
  ids.map(id => named_farm(db, viewer, id))
}

fn named_farm(db: State, viewer: Viewer, id: Str) -> NamedFarm {
  identity = access.identity(db, viewer, id) else panic("whoever sees its labels sees its name")
  NamedFarm {
    id,
    name: identity.name,
    region: identity.region,
    story: access.story(db, viewer, id) else "",
  }
}

fn tag_of(db: State, number: Int) -> BlendTag {
  blend = db.blends.get(number) else panic("a blend that's in another isn't deleted")
  BlendTag { number, product: blend.product, made_on: blend.made_on }
}

fn without_repeats<T: Key + Copy + Owned>(items: [T]) -> List<T> {
  Map.of(items, item => (item, true)).keys()
}
