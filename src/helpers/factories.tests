// A small factory that many scenes start from. Its weights divide evenly, so that what each screen
// should show can be worked out by hand:
//
//     B-0001, 1,000 g: LUZ-1 400, SOL-1 300, RIO-1 100 (all from Peru), and KOF-1 200 (Ghana)
//     B-0002,   800 g: half of B-0001, and LUZ-2 300
//
// Aare and Zeller both have B-0002. Rosa, of Finca Luz, has approved Aare, and that's all.
import test_tabs { BrowserTab }
import server/scenarios { TestClient }
import ../blends
import ../releases
import ./accounts { seated, signed_in }
import ./records {
  add_buyer, add_farm, add_lot, approve_buyer, blending, delivering, of_blend, of_lot,
}

// Urs signs in for Aare. The Texts are ids.
pub data Factory {
  staff: TestClient,
  rosa: TestClient,
  urs: TestClient,
  aare: Text,
  zeller: Text,
  luz: Text,
  luz_1: Text,
}

pub fn small_factory() -> Factory {
  staff = signed_in("admin")
  (aare, zeller) = (add_buyer(staff, "Aare"), add_buyer(staff, "Zeller"))
  luz = add_farm(staff, "Finca Luz", :peru, "Piura")
  (luz_1, luz_2) = (add_lot(staff, luz, "LUZ-1", 1_000), add_lot(staff, luz, "LUZ-2", 300))
  sol_1 = add_lot(staff, add_farm(staff, "El Sol", :peru), "SOL-1", 300)
  rio_1 = add_lot(staff, add_farm(staff, "Rio Verde", :peru), "RIO-1", 100)
  kof_1 = add_lot(staff, add_farm(staff, "Kofi's Grove", :ghana), "KOF-1", 200)
  beans = staff.send(
    blending(
      [of_lot(luz_1, 400), of_lot(sol_1, 300), of_lot(rio_1, 100), of_lot(kof_1, 200)],
      "El Sol and friends",
    )
  )
  batch = staff.send(blending([of_blend(beans, 500), of_lot(luz_2, 300)], "Finca Luz 70%", :dark))
  for buyer_id in [copy aare, copy zeller] { staff.send(Server.releases.release(batch, buyer_id)) }

  (rosa, urs) = (seated(staff, "rosa", :farm(luz)), seated(staff, "urs", :buyer(aare)))
  approve_buyer(rosa, aare)
  Factory { staff, rosa, urs, aare, zeller, luz, luz_1 }
}

// A factory where Ama Farm's lot AMA-7 was recorded under Finca Luz by mistake:
//
//     B-0001, 100,000 g: AMA-7 60,000 and LUZ-1 40,000
//     B-0002,  10,000 g: from B-0001
//
// Aare and Zeller both have B-0002. Rosa, of Finca Luz, approves only Aare, and Kofi, of Ama Farm,
// only Zeller. Urs signs in for Aare, and Zoe for Zeller. The Texts are ids.
pub data MixUp {
  staff: TestClient,
  rosa: TestClient,
  kofi: TestClient,
  urs: TestClient,
  zoe: TestClient,
  aare: Text,
  luz: Text,
  ama: Text,
  ama_7: Text,
}

pub fn mix_up() -> MixUp {
  staff = signed_in("admin")
  (aare, zeller) = (add_buyer(staff, "Aare"), add_buyer(staff, "Zeller"))
  luz = add_farm(staff, "Finca Luz", :peru, "Piura")
  ama = add_farm(staff, "Ama Farm", :ghana, "Ashanti")
  (ama_7, luz_1) = (add_lot(staff, luz, "AMA-7", 60_000), add_lot(staff, luz, "LUZ-1", 40_000))
  beans = staff.send(blending([of_lot(ama_7, 60_000), of_lot(luz_1, 40_000)]))
  batch = staff.send(blending([of_blend(beans, 10_000)]))
  for buyer_id in [copy aare, copy zeller] { staff.send(Server.releases.release(batch, buyer_id)) }

  rosa = seated(staff, "rosa", :farm(luz), called: "Rosa")
  kofi = seated(staff, "kofi", :farm(ama), called: "Kofi")
  approve_buyer(rosa, aare)
  approve_buyer(kofi, zeller)
  (urs, zoe) = (seated(staff, "urs", :buyer(aare)), seated(staff, "zoe", :buyer(zeller)))
  MixUp { staff, rosa, kofi, urs, zoe, aare, luz, ama, ama_7 }
}

// A factory that has sold some of its cocoa. The lots were received on 1 October 2026.
//
//     B-0001, 90,000 g, 2 November: LUZ-1 40,000 of 50,000, SOL-1 20,000 and AMA-1 30,000
//     B-0002, 19,000 g, 1 December: 9,000 of B-0001, and RIO-1 10,000
//     D-0001, 10,000 g of B-0001 to Aare, 10 November
//     D-0002,  9,500 g of B-0002 to Aare, 31 December
//     D-0003,  9,500 g of B-0002 to Zeller, 1 January 2027
//
// Rosa, of Finca Luz, approves only Aare, and Kofi, of Ama Farm in Ghana, only Zeller. The other
// farms are in Peru. Urs signs in for Aare, and Zoe for Zeller. The Texts are ids.
pub data Sales {
  staff: TestClient,
  rosa: TestClient,
  kofi: TestClient,
  urs: TestClient,
  zoe: TestClient,
  aare: Text,
  zeller: Text,
  ama: Text,
  luz_1: Text,
  rio_1: Text,
}

pub fn three_sales() -> Sales {
  staff = signed_in("admin")
  (aare, zeller) = (add_buyer(staff, "Aare"), add_buyer(staff, "Zeller"))
  luz = add_farm(staff, "Finca Luz", :peru, "Piura")
  ama = add_farm(staff, "Ama Farm", :ghana, "Ashanti")
  luz_1 = add_lot(staff, luz, "LUZ-1", 50_000, on: "2026-10-01")
  sol_1 = add_lot(staff, add_farm(staff, "El Sol", :peru), "SOL-1", 20_000, on: "2026-10-01")
  rio_1 = add_lot(staff, add_farm(staff, "Rio Verde", :peru), "RIO-1", 10_000, on: "2026-10-01")
  ama_1 = add_lot(staff, ama, "AMA-1", 30_000, on: "2026-10-01")
  beans = [of_lot(luz_1, 40_000), of_lot(sol_1, 20_000), of_lot(ama_1, 30_000)]
  _ = staff.send(blending(beans, on: "2026-11-02"))
  _ = staff.send(blending([of_blend(1, 9_000), of_lot(rio_1, 10_000)], on: "2026-12-01"))
  _ = staff.send(delivering(1, aare, 10_000, on: "2026-11-10"))
  _ = staff.send(delivering(2, aare, 9_500, on: "2026-12-31"))
  _ = staff.send(delivering(2, zeller, 9_500, on: "2027-01-01"))

  (rosa, kofi) = (seated(staff, "rosa", :farm(luz)), seated(staff, "kofi", :farm(ama)))
  approve_buyer(rosa, aare)
  approve_buyer(kofi, zeller)
  (urs, zoe) = (seated(staff, "urs", :buyer(aare)), seated(staff, "zoe", :buyer(zeller)))
  Sales { staff, rosa, kofi, urs, zoe, aare, zeller, ama, luz_1, rio_1 }
}

// One blend of as much from each of some farms, which all approve Aare. It's released to Aare, for
// whom Urs signs in. `farmers` are in the farms' order.
pub data OneBlend { staff: TestClient, farmers: List<TestClient>, urs: TestClient, aare: Text }

pub fn one_blend(names: [Text], grams: Int, region: Str = "San Martín") -> OneBlend {
  staff = signed_in("admin")
  aare = add_buyer(staff, "Aare")
  var farmers = List<TestClient>(), recipe = List<blends.Ingredient>()
  for at, name in names {
    farm_id = add_farm(staff, name, :peru, region)
    recipe.push(of_lot(add_lot(staff, farm_id, "L-{at}", grams), grams))
    farmers.push(seated(staff, "farmer-{at}", :farm(farm_id)))
    approve_buyer(farmers[at], aare)
  }

  staff.send(Server.releases.release(staff.send(blending(recipe)), aare))
  urs = seated(staff, "urs", :buyer(aare))
  OneBlend { staff, farmers, urs, aare }
}

// Opens B-0001 as Urs, in a window of this size.
pub fn OneBlend.open(self, size: (Int, Int)) -> BrowserTab {
  tab = @urs.open_tab("/batches")
  tab.resize(size.0, size.1)
  tab.visit("/batches/1")
  tab
}

pub const long_names: List<Text> = [
  "WOMEN COCOA GROWERS OF WASSA",
  "KUAPA KOKOO FARMERS UNION",
  "Cooperativa Agraria Cacaotera Acopagro",
  "Cooperativa Agraria Cacaotera Oro Verde",
  "Finca Luz",
]
