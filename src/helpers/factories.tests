// The factories that scenes start from. They all have the same people.
import server/scenarios { TestClient }
import ../../share/countries { Country }
import ../lots { ListedLot }
import ../releases
import ./accounts { seated, signed_in }
import ./records {
  add_buyer, add_farm, add_lot, approve_buyer, blending, delivering, of_blend, of_lot,
}

// Rosa signs in for Finca Luz (Piura, Peru), and Kofi for Ama Farm (Ashanti, Ghana). Urs signs in
// for the buyer Aare, and Zoe for Zeller. The Texts are ids.
pub data Factory {
  staff: TestClient,
  rosa: TestClient,
  kofi: TestClient,
  urs: TestClient,
  zoe: TestClient,
  luz: Text,
  ama: Text,
  aare: Text,
  zeller: Text,
}

// It has no cocoa yet. Rosa has approved Aare, and that's all.
pub fn empty_factory() -> Factory {
  staff = signed_in("admin")
  (aare, zeller) = (add_buyer(staff, "Aare"), add_buyer(staff, "Zeller"))
  luz = add_farm(staff, "Finca Luz", :peru, "Piura")
  ama = add_farm(staff, "Ama Farm", :ghana, "Ashanti")
  rosa = seated(staff, "rosa", :farm(luz), called: "Rosa")
  kofi = seated(staff, "kofi", :farm(ama), called: "Kofi")
  (urs, zoe) = (seated(staff, "urs", :buyer(aare)), seated(staff, "zoe", :buyer(zeller)))
  approve_buyer(rosa, aare)
  Factory { staff, rosa, kofi, urs, zoe, luz, ama, aare, zeller }
}

// The lot that has this label now.
pub fn Factory.lot(self, label: Str) -> ListedLot {
  listed = @staff.send(Server.lots.list())
  copy (listed.first_where(lot => lot.details.label == label) else panic("not listed"))
}

// Returns the id of a new farm that approves Aare. Its farmer is `signed_in(farmer)`.
pub fn Factory.add_named_farm(self, farmer: Str, name: Str, country: Country, region: Str) -> Text {
  farm_id = add_farm(@staff, name, country, region)
  approve_buyer(seated(@staff, farmer, :farm(farm_id)), @aare)
  farm_id
}

// Blends the whole of some new lots on 1 November 2026, and releases that to Aare. Each lot is
// given as its farm's id, its label and its grams. Returns the blend's number.
pub fn Factory.add_batch(self, lots: [(Text, Text, Int)]) -> Int {
  recipe = lots.map(((farm_id, label, grams)) => {
    of_lot(add_lot(@staff, farm_id, label, grams, on: "2026-10-01"), grams)
  })

  number = @staff.send(blending(recipe, on: "2026-11-01"))
  @staff.send(Server.releases.release(number, @aare))
  number
}

// Delivers the whole of such a batch to Aare.
pub fn Factory.sell(self, date: Str, lots: [(Text, Text, Int)]) {
  _ = @staff.send(delivering(@add_batch(lots), @aare, lots.sum(lot => lot.2), on: date))
}

fn Factory.release_to_both(self, number: Int) {
  for id in [copy @aare, copy @zeller] { @staff.send(Server.releases.release(number, id)) }
}

// Its weights divide evenly, so that what each screen should show can be worked out by hand:
//
//     B-0001, 1,000 g: LUZ-1 400, SOL-1 300, RIO-1 100 (all from Peru), and KOF-1 200 (Ghana)
//     B-0002,   800 g: half of B-0001, and LUZ-2 300
//
// Aare and Zeller both have B-0002.
pub fn small_factory() -> Factory {
  it = empty_factory()
  staff = it.staff
  (luz_1, luz_2) = (add_lot(staff, it.luz, "LUZ-1", 1_000), add_lot(staff, it.luz, "LUZ-2", 300))
  sol_1 = add_lot(staff, add_farm(staff, "El Sol", :peru), "SOL-1", 300)
  rio_1 = add_lot(staff, add_farm(staff, "Rio Verde", :peru), "RIO-1", 100)
  kof_1 = add_lot(staff, add_farm(staff, "Kofi's Grove", :ghana), "KOF-1", 200)
  recipe = [of_lot(luz_1, 400), of_lot(sol_1, 300), of_lot(rio_1, 100), of_lot(kof_1, 200)]
  beans = staff.send(blending(recipe, "El Sol and friends"))
  batch = staff.send(blending([of_blend(beans, 500), of_lot(luz_2, 300)], "Finca Luz 70%", :dark))
  it.release_to_both(batch)
  it
}

// Ama Farm's lot AMA-7 was recorded under Finca Luz by mistake:
//
//     B-0001, 100,000 g: AMA-7 60,000 and LUZ-1 40,000
//     B-0002,  10,000 g: from B-0001
//
// Aare and Zeller both have B-0002, and Kofi has approved Zeller.
pub fn mix_up() -> Factory {
  it = empty_factory()
  ama_7 = add_lot(it.staff, it.luz, "AMA-7", 60_000)
  luz_1 = add_lot(it.staff, it.luz, "LUZ-1", 40_000)
  beans = it.staff.send(blending([of_lot(ama_7, 60_000), of_lot(luz_1, 40_000)]))
  it.release_to_both(it.staff.send(blending([of_blend(beans, 10_000)])))
  approve_buyer(it.kofi, it.zeller)
  it
}

// It has sold some of its cocoa. The lots were received on 1 October 2026.
//
//     B-0001, 90,000 g, 2 November: LUZ-1 40,000 of 50,000, SOL-1 20,000 and AMA-1 30,000
//     B-0002, 19,000 g, 1 December: 9,000 of B-0001, and RIO-1 10,000
//     D-0001, 10,000 g of B-0001 to Aare, 10 November
//     D-0002,  9,500 g of B-0002 to Aare, 31 December
//     D-0003,  9,500 g of B-0002 to Zeller, 1 January 2027
//
// El Sol and Rio Verde are in Peru, and Kofi has approved Zeller.
pub fn three_sales() -> Factory {
  it = empty_factory()
  staff = it.staff
  luz_1 = add_lot(staff, it.luz, "LUZ-1", 50_000, on: "2026-10-01")
  sol_1 = add_lot(staff, add_farm(staff, "El Sol", :peru), "SOL-1", 20_000, on: "2026-10-01")
  rio_1 = add_lot(staff, add_farm(staff, "Rio Verde", :peru), "RIO-1", 10_000, on: "2026-10-01")
  ama_1 = add_lot(staff, it.ama, "AMA-1", 30_000, on: "2026-10-01")
  beans = [of_lot(luz_1, 40_000), of_lot(sol_1, 20_000), of_lot(ama_1, 30_000)]
  _ = staff.send(blending(beans, on: "2026-11-02"))
  _ = staff.send(blending([of_blend(1, 9_000), of_lot(rio_1, 10_000)], on: "2026-12-01"))
  _ = staff.send(delivering(1, it.aare, 10_000, on: "2026-11-10"))
  _ = staff.send(delivering(2, it.aare, 9_500, on: "2026-12-31"))
  _ = staff.send(delivering(2, it.zeller, 9_500, on: "2027-01-01"))
  approve_buyer(it.kofi, it.zeller)
  it
}

// Aare has B-0001, which has as much from each of some more farms in Peru. They all approve Aare,
// and their farmers are `signed_in("farmer-0")` and so on.
pub fn one_blend(names: [Text], grams: Int, region: Str = "San Martín") -> Factory {
  it = empty_factory()
  _ = it.add_batch(List.filled_by(names.size, at => {
    (it.add_named_farm("farmer-{at}", names[at], :peru, region), "L-{at}", grams)
  }))

  it
}

pub const long_names: List<Text> = [
  "WOMEN COCOA GROWERS OF WASSA",
  "KUAPA KOKOO FARMERS UNION",
  "Cooperativa Agraria Cacaotera Acopagro",
  "Cooperativa Agraria Cacaotera Oro Verde",
  "Finca Luz",
]
