// Traces a blend back to its farms. A buyer's view and the staff's preview both come from here.
import ../share/traces { BlendTag, NamedFarm, NamedLot, Origin, Strand, Trace }
import ./access { Viewer }
import ./state { State }

// The caller has checked that there's such a blend, and that the viewer may open it.
pub fn trace_of(db: State, viewer: Viewer, number: Int) -> Trace {
  claim db.blends.row(number) is some(batch) and result.strands.sum(it => it.grams) == batch.grams

  blend = db.blends.get(number) else panic("the caller has found it")
  strands = strands_of(db, viewer, number)
  numbers = without_repeats(strands.flat_map(strand => strand.route))
  farm_ids = without_repeats(strands.filter_map(strand => strand.origin.lot?.farm_id))
  Trace {
    batch: tag_of(db, number),
    grams: blend.grams,
    strands,
    blends: numbers.map(earlier => tag_of(db, earlier)),
    farms: farm_ids.map(id => named_farm(db, viewer, id)),
  }
}

fn strands_of(db: State, viewer: Viewer, number: Int) -> List<Strand> {
  // So the `where` on a Trace never has to stop a view.
  claim if db.is_balanced() { result.sum(it => it.grams) == (db.blends.row(number)?.grams else 0) }

  traces.fold(db.portions_of(number).map(((_, portion)) => Strand {
    origin: origin_of(db, viewer, portion.lot_id),
    route: portion.route,
    grams: portion.grams,
  }))
}

fn origin_of(db: State, viewer: Viewer, lot_id: Str) -> Origin {
  farm_id = db.lots.get(lot_id)?.farm_id else panic("a lot that's in a blend isn't deleted")
  country = db.farms.get(farm_id)?.country else panic("farms aren't deleted")
  label = access.label(db, viewer, lot_id) else return Origin { country }
  Origin { country, lot: NamedLot { farm_id, label } }
}

fn named_farm(db: State, viewer: Viewer, id: Str) -> NamedFarm {
  identity = access.identity(db, viewer, id) else panic("whoever sees its labels sees its name")
  NamedFarm {
    id,
    name: identity.name,
    region: identity.region,
    story: access.story(db, viewer, id) else "",
  }
}

fn tag_of(db: State, number: Int) -> BlendTag {
  blend = db.blends.get(number) else panic("a blend that's in another isn't deleted")
  BlendTag { number, product: blend.product, made_on: blend.made_on }
}

fn without_repeats<T: Key + Copy + Owned>(items: [T]) -> List<T> {
  Map.of(items, item => (item, true)).keys()
}
