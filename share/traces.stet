// Where a batch's cocoa came from, as one person may see it. The server makes a Trace, and the page
// works out every figure and drawing from that.
import time
import ./countries { Country }
import ./products { Product }

// All that a buyer is told about a blend. None of it is text that someone typed.
pub data BlendTag { key number: Int, product: Product, made_on: time.Date }

pub data NamedFarm { key id: Text, name: Text, region: Text, story: Text }
pub data NamedLot { farm_id: Text, label: Text }

// With no `lot`, this is the pool of that country's unnamed farms.
pub data Origin { country: Country, lot: NamedLot? = none }

// The cocoa that reached the batch from one origin through the blends in `route`, nearest first.
pub data Strand { origin: Origin, route: List<Int>, grams: Int }

pub data Trace {
  batch: BlendTag,
  grams: Int,
  strands: List<Strand>,
  blends: List<BlendTag>,
  farms: List<NamedFarm>,
} where weight_of(strands) == grams

pub fn weight_of(strands: [Strand]) -> Int { strands.sum(strand => strand.grams) }

// Joins the strands that have the same origin and route. A pool then doesn't show how many lots
// are in it, or what each weighs.
pub fn fold(strands: [Strand]) -> List<Strand> {
  claim result.sum(strand => strand.grams) == strands.sum(strand => strand.grams)

  var weights = Map<(Origin, List<Int>), Int>()
  for strand in strands {
    weights.get_or_insert((copy strand.origin, copy strand.route), 0) += strand.grams
  }

  folded = weights.map(((origin, route), grams) => Strand { origin, route, grams })
  prove weights.values().sum() == strands.sum(strand => strand.grams)
  prove folded.sum(strand => strand.grams) == weights.values().sum()
  folded.sorted_by(strand => -strand.grams)
}
