// The rows that the server saves. Three words stand for so many grams of cocoa from one source:
// - A *portion* is what a blend got from one lot by one route.
// - A *parcel* is what a delivery took from one portion.
// - A *strand* is what someone is shown of portions or parcels, once the lots of unnamed farms have
//   been pooled. Strands are never saved, and are in share/traces.stet.
part of state

// A form shows the message that follows each `where`.
pub type UserName = Text
  where not it.is_blank() and it.char_count() <= 100, "Enter a name of up to 100 characters."

pub type Name = Text
  where not it.is_blank() and it.char_count() <= 60, "Enter a name of up to 60 characters."

pub type Place = Text
  where not it.is_blank() and it.char_count() <= 60, "Enter a place of up to 60 characters."

// A company that buys chocolate.
pub data Buyer { name: Name, town: Place }

// All that a buyer may learn about a farm that hasn't approved them.
pub data Farm { country: Country }

pub data FarmIdentity { name: Name, region: Place }

// What a farmer tells the buyers that they've approved.
pub type Story = Text where it.char_count() <= 600, "Keep your story to 600 characters."

// A farm has approved a buyer for as long as this row is there.
pub data Approval {}

pub data ApprovalIndexes { buyer: store.Index<Text> }

pub ApprovalIndexes is store.Indexes<(Text, Text), Approval> {
  fn add_keys(edit self, farm_and_buyer: (Text, Text), _: Approval) { @buyer.add(farm_and_buyer.1) }
}

// The record of an approval being given or withdrawn. It has the buyer's name and town as they were
// then. The town is blank in rows that an earlier build saved.
pub data Choice {
  buyer_id: Text,
  buyer_name: Text,
  buyer_town: Text = "",
  is_approved: Bool,
  user_id: Text,
  made_at: Moment,
}

pub type LotLabel = Text
  where not it.is_blank() and it.char_count() <= 30, "Enter a label of up to 30 characters."

// Cocoa that a farm sent in one go. `used` is how much of it has gone into blends.
pub data Lot { farm_id: Text, received_on: time.Date, grams: Grams, used: Part = 0 }
  where used <= grams

pub data LotIndexes { farm: store.Index<Text> }

pub LotIndexes is store.Indexes<Text, Lot> {
  fn add_keys(edit self, _id: Text, lot: Lot) { @farm.add(lot.farm_id) }
}

pub fn Lot.left(self) -> Part { @grams - @used }

// The farm or the buyer that an account signs in for, by its id. Staff have no seat.
pub type Seat = farm(Text) | buyer(Text)

pub data SeatIndexes { party: store.Index<Text> }

pub SeatIndexes is store.Indexes<Text, Seat> {
  fn add_keys(edit self, _user_id: Text, seat: Seat) {
    match seat {
      :farm(id) | :buyer(id) => @party.add(id)
    }
  }
}

// A lot goes by its id, and a blend by its number.
pub type Source = lot(Text) | blend(Int)

pub data Ingredient { key source: Source, grams: Grams }

pub type Recipe = List<Ingredient>
  where 1 <= it.size <= 100, "A blend takes from 1 to 100 ingredients."

// Only staff see `name`.
pub data Blend { name: Name, product: Product, made_on: time.Date, recipe: Recipe, grams: Grams }
  where grams == recipe.sum(ingredient => Int(ingredient.grams))

// The numbers of the blends that some cocoa has been through, with the latest first.
pub type Route = List<Int> where it.size <= 24

// The cocoa that a blend got from one lot by one route. It was taken from the portion `parent_id`
// of an earlier blend, or else straight from the lot. `delivered` is how much of it buyers have,
// and `left` is what neither they nor later blends have taken.
pub data Portion {
  blend: Int,
  lot_id: Text,
  parent_id: Text? = none,
  route: Route = [],
  grams: Grams,
  left: Part,
  delivered: Part = 0,
} where left + delivered <= grams

pub data PortionIndexes { blend: store.Index<Int>, lot: store.Index<Text> }

pub PortionIndexes is store.Indexes<Text, Portion> {
  fn add_keys(edit self, _id: Text, portion: Portion) {
    @blend.add_amount(portion.blend, portion.left)
    @lot.add(portion.lot_id)
  }
}

// A buyer can open a blend for as long as this row is there.
pub data Release {}

pub data ReleaseIndexes { buyer: store.Index<Text> }

pub ReleaseIndexes is store.Indexes<(Int, Text), Release> {
  fn add_keys(edit self, blend_and_buyer: (Int, Text), _: Release) { @buyer.add(blend_and_buyer.1) }
}

// Part of a blend that has gone to a buyer.
pub data Delivery { blend: Int, buyer_id: Text, delivered_on: time.Date, grams: Grams }

// `release` has the key of the release that a delivery needs.
pub data DeliveryIndexes {
  blend: store.Index<Int>,
  buyer: store.Index<Text>,
  release: store.Index<(Int, Text)>,
}

pub DeliveryIndexes is store.Indexes<Int, Delivery> {
  fn add_keys(edit self, _number: Int, delivery: Delivery) {
    @blend.add(delivery.blend)
    @buyer.add(delivery.buyer_id)
    @release.add((delivery.blend, copy delivery.buyer_id))
  }
}

// Orders deliveries, each with its number, by the latest date and then the highest number.
pub fn newest_first(rows: [(Int, Delivery)]) -> List<(Int, Delivery)> {
  claim is_permutation(result, rows)
  claim every i in 1..result.size {
    (result[i - 1].1.delivered_on, result[i - 1].0) >= (result[i].1.delivered_on, result[i].0)
  }

  rows.sorted_by(((number, it)) => (it.delivered_on, number)).reversed()
}

// The cocoa that a delivery took from one portion of its blend. It has no route, so no limit on
// routes can stop a delivery.
pub data Parcel { delivery: Int, portion_id: Text, lot_id: Text, grams: Grams }

pub data ParcelIndexes { delivery: store.Index<Int>, lot: store.Index<Text> }

pub ParcelIndexes is store.Indexes<Text, Parcel> {
  fn add_keys(edit self, _id: Text, parcel: Parcel) {
    @delivery.add(parcel.delivery)
    @lot.add(parcel.lot_id)
  }
}
