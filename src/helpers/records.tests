// Keeps the records for a scene. A helper whose name ends in -ing only makes a call, for the scene
// to send as whoever it likes.
import calls { Edit, ExportCall, Seen }
import time
import server/scenarios { TestClient }
import ../../share/countries { Country }
import ../../share/products { Product }
import ../blends { BlendDetails, Ingredient, NewBlend }
import ../buyers { BuyerDetails }
import ../consent
import ../deliveries { NewDelivery }
import ../farms { FarmDetails }
import ../lots { ListedLot, LotDetails }

pub fn day(text: Str) -> time.Date { time.Date.parse(text) else panic("not a date") }

pub const too_early = "Enter the year in four digits. It can't be before 2000."

// ## Buyers and farms

pub fn add_buyer(staff: TestClient, name: Str, town: Str = "Bern") -> Text {
  staff.send(Server.buyers.add(BuyerDetails { name, town }))
}

pub fn add_farm(staff: TestClient, name: Str, country: Country, region: Str = "Lowlands") -> Text {
  staff.send(Server.farms.add(FarmDetails { name, region, country }))
}

pub fn approve_buyer(farmer: TestClient, buyer_id: Str) {
  everyone = farmer.send(Server.consent.offered())
  seen = everyone.first_where(it => it.id == buyer_id) else panic("not offered")
  farmer.send(Server.consent.approve(buyer_id, Seen.of(seen.details)))
}

// ## Lots

pub fn add_lot(
  staff: TestClient,
  farm_id: Str,
  label: Str,
  grams: Int,
  on: Str = "2027-02-01",
) -> Text {
  staff.send(Server.lots.add(LotDetails { farm_id, label, grams, received_on: day(on) }))
}

pub fn listed_lot(staff: TestClient, id: Str) -> ListedLot {
  copy (staff.send(Server.lots.list()).first_where(lot => lot.id == id) else panic("not listed"))
}

// Changes whichever details are given. It's refused if the lot is no longer as it was `seen`.
pub fn correcting(
  seen: ListedLot,
  farm_id: Str? = none,
  label: Str? = none,
  grams: Int? = none,
  on: Str? = none,
) -> ExportCall<LotDetails> {
  was = seen.details
  Server.lots.update(seen.id, Edit.of(was, LotDetails {
    farm_id: farm_id else was.farm_id,
    label: label else was.label,
    grams: grams else was.grams,
    received_on: on.map(day) else was.received_on,
  }))
}

// ## Blends and deliveries

pub fn of_lot(id: Str, grams: Int) -> Ingredient { Ingredient { source: :lot(id), grams } }

pub fn of_blend(number: Int, grams: Int) -> Ingredient {
  Ingredient { source: :blend(number), grams }
}

pub fn blending(
  recipe: List<Ingredient>,
  name: Str = "House blend",
  product: Product = :beans,
  on: Str = "2027-02-10",
) -> ExportCall<Int> {
  Server.blends.add(NewBlend { details: BlendDetails { name, product }, made_on: day(on), recipe })
}

// Passes so many grams of a lot through `count` blends in turn, and returns the last one's number.
pub fn add_line_of_blends(staff: TestClient, lot_id: Str, grams: Int, count: Int) -> Int {
  var number = staff.send(blending([of_lot(lot_id, grams)]))
  for _ in 1..count { number = staff.send(blending([of_blend(number, grams)])) }
  number
}

// Records the first blends, B-0001 and on. Each weighs 500,000 g, of which `rework` are from the
// one before, and the rest from a new lot of that farm's: R-1, R-2 and so on.
pub fn add_rework_line(
  staff: TestClient,
  farm_id: Str,
  count: Int,
  rework: Int,
  is_rework_first: Bool = false,
) {
  _ = staff.send(blending([of_lot(add_lot(staff, farm_id, "R-1", 500_000), 500_000)]))
  for n in 2..=count {
    fresh = of_lot(add_lot(staff, farm_id, "R-{n}", 500_000 - rework), 500_000 - rework)
    earlier = of_blend(n - 1, rework)
    recipe: List<Ingredient> = if is_rework_first { [earlier, fresh] } else { [fresh, earlier] }
    expect staff.send(blending(recipe)) == n
  }
}

pub fn delivering(
  blend: Int,
  buyer_id: Str,
  grams: Int,
  on: Str = "2027-02-20",
) -> ExportCall<Int> {
  Server.deliveries.add(NewDelivery { blend, buyer_id, delivered_on: day(on), grams })
}

// What's left of each blend, from the first on.
pub fn left_of_blends(staff: TestClient) -> List<Int> {
  staff.send(Server.blends.list()).reversed().map(blend => blend.left)
}
