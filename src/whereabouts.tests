import test_tabs { css }
import server/scenarios
import ./helpers/factories { three_sales }
import ./helpers/records { blending, delivering, of_blend, of_lot }
import ./main { play }

test "staff see where all of a lot is now" with scenarios, test_tabs {
  play(() => {
    tab = three_sales().staff.open_tab("/lots")
    tab.click("LUZ-1")
    expect tab.texts(css(".stats dd")) == ["10’000 g", "31’555 g", "8’445 g", "50’000 g"]
    expect tab.texts(css("#in-blends li")) == ["B-0001 House blend 31’555 g"]
    expect tab.texts(css("#in-deliveries li")) == [
      "D-0003 to Zeller (Bern) Jan 1, 2027 · from B-0002 2’000 g",
      "D-0002 to Aare (Bern) Dec 31, 2026 · from B-0002 2’000 g",
      "D-0001 to Aare (Bern) Nov 10, 2026 · from B-0001 4’445 g",
    ]
  })
}

test "a lot that came by two routes is listed once for each blend and delivery" with scenarios {
  play(() => {
    it = three_sales()
    third = it.staff.send(blending([of_blend(1, 71_000), of_lot(it.lot("LUZ-1").id, 1_000)]))
    _ = it.staff.send(delivering(third, it.aare, 36_000))
    _ = it.staff.send(blending([of_lot(it.lot("LUZ-1").id, 5)], on: "2026-10-01"))
    found = it.staff.send(Server.whereabouts.find(it.lot("LUZ-1").id))
    expect found.lot.left == 8_995
    expect found.in_blends.map(part => "{part.other.code} {part.grams}")
      == ["B-0003 16277", "B-0004 5"]
    expect found.in_deliveries.map(part => part.grams) == [16_278, 2_000, 2_000, 4_445]
  })
}
