// A small factory that many scenes start from. Its weights divide evenly, so that what each screen
// should show can be worked out by hand:
//
//     B-0001, 1,000 g: LUZ-1 400, SOL-1 300, RIO-1 100 (all from Peru), and KOF-1 200 (Ghana)
//     B-0002,   800 g: half of B-0001, and LUZ-2 300
//
// Aare and Zeller both have B-0002. Rosa, of Finca Luz, has approved Aare, and that's all.
import server/scenarios { TestClient }
import ./account { signed_in }
import ./blends { blending, of_blend, of_lot }
import ./buyers { add_buyer }
import ./consent { approve_buyer }
import ./farms { add_farm }
import ./lots { add_lot }
import ./people { seated }
import ./releases

// Urs signs in for Aare. The Texts are ids.
pub data Factory {
  staff: TestClient,
  rosa: TestClient,
  urs: TestClient,
  aare: Text,
  zeller: Text,
  luz: Text,
  luz_1: Text,
}

pub fn small_factory() -> Factory {
  staff = signed_in("admin")
  (aare, zeller) = (add_buyer(staff, "Aare"), add_buyer(staff, "Zeller"))
  luz = add_farm(staff, "Finca Luz", :peru, "Piura")
  (luz_1, luz_2) = (add_lot(staff, luz, "LUZ-1", 1_000), add_lot(staff, luz, "LUZ-2", 300))
  sol_1 = add_lot(staff, add_farm(staff, "El Sol", :peru), "SOL-1", 300)
  rio_1 = add_lot(staff, add_farm(staff, "Rio Verde", :peru), "RIO-1", 100)
  kof_1 = add_lot(staff, add_farm(staff, "Kofi's Grove", :ghana), "KOF-1", 200)
  beans = staff.send(
    blending(
      [of_lot(luz_1, 400), of_lot(sol_1, 300), of_lot(rio_1, 100), of_lot(kof_1, 200)],
      "El Sol and friends",
    )
  )
  batch = staff.send(blending([of_blend(beans, 500), of_lot(luz_2, 300)], "Finca Luz 70%", :dark))
  for buyer_id in [copy aare, copy zeller] { staff.send(Server.releases.release(batch, buyer_id)) }

  (rosa, urs) = (seated(staff, "rosa", :farm(luz)), seated(staff, "urs", :buyer(aare)))
  approve_buyer(rosa, aare)
  Factory { staff, rosa, urs, aare, zeller, luz, luz_1 }
}

// A factory where Ama Farm's lot AMA-7 was recorded under Finca Luz by mistake:
//
//     B-0001, 100,000 g: AMA-7 60,000 and LUZ-1 40,000
//     B-0002,  10,000 g: from B-0001
//
// Aare and Zeller both have B-0002. Rosa, of Finca Luz, approves only Aare, and Kofi, of Ama Farm,
// only Zeller. Urs signs in for Aare, and Zoe for Zeller. The Texts are ids.
pub data MixUp {
  staff: TestClient,
  rosa: TestClient,
  kofi: TestClient,
  urs: TestClient,
  zoe: TestClient,
  aare: Text,
  luz: Text,
  ama: Text,
  ama_7: Text,
}

pub fn mix_up() -> MixUp {
  staff = signed_in("admin")
  (aare, zeller) = (add_buyer(staff, "Aare"), add_buyer(staff, "Zeller"))
  luz = add_farm(staff, "Finca Luz", :peru, "Piura")
  ama = add_farm(staff, "Ama Farm", :ghana, "Ashanti")
  (ama_7, luz_1) = (add_lot(staff, luz, "AMA-7", 60_000), add_lot(staff, luz, "LUZ-1", 40_000))
  beans = staff.send(blending([of_lot(ama_7, 60_000), of_lot(luz_1, 40_000)]))
  batch = staff.send(blending([of_blend(beans, 10_000)]))
  for buyer_id in [copy aare, copy zeller] { staff.send(Server.releases.release(batch, buyer_id)) }

  rosa = seated(staff, "rosa", :farm(luz), called: "Rosa")
  kofi = seated(staff, "kofi", :farm(ama), called: "Kofi")
  approve_buyer(rosa, aare)
  approve_buyer(kofi, zeller)
  (urs, zoe) = (seated(staff, "urs", :buyer(aare)), seated(staff, "zoe", :buyer(zeller)))
  MixUp { staff, rosa, kofi, urs, zoe, aare, luz, ama, ama_7 }
}
