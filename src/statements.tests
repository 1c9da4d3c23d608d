import server/scenarios { TestClient, kill, start }
import ./account { signed_in }
import ./blends { blending, of_blend, of_lot }
import ./buyers { add_buyer }
import ./deliveries { delivering }
import ./factory { three_sales }
import ./farms { add_farm }
import ./lots { add_lot, day }
import ./main { play }
import ./consent { approve_buyer }
import ./people { seated }

with scenarios

// Such as "D 2, 1: 30 g: LUZ-1 20, Peru pool 10".
pub fn summary(statement: Statement) -> Text {
  numbers = statement.deliveries.map(note => "{note.number}").join(", ")
  origins = statement.strands.map(it => {
    "{it.origin.lot?.label else "{it.origin.country.label} pool"} {it.grams}"
  })

  "D {numbers}: {statement.grams} g: {origins.join(", ")}"
}

const nothing = "D : 0 g: "

fn stated(buyer: TestClient, first: Str, last: Str) -> Text {
  summary(buyer.send(Server.statements.open(day(first), day(last))))
}

test "a statement has the buyer's deliveries from its first day to its last, as its preview does" {
  is_restarted = each(false, true)
  play(() => {
    it = three_sales()
    if is_restarted {
      kill()
      start([])
    }

    expect stated(it.urs, "2026-01-01", "2026-12-31")
      == "D 2, 1: 19500 g: Peru pool 8222, LUZ-1 6445, Ghana pool 4833"
    expect stated(it.urs, "2026-11-10", "2026-11-10")
      == "D 1: 10000 g: LUZ-1 4445, Ghana pool 3333, Peru pool 2222"
    expect stated(it.urs, "2026-11-11", "2026-12-30") == nothing
    expect stated(it.zoe, "2026-01-01", "2026-12-31") == nothing
    expect stated(it.zoe, "2027-01-01", "2027-12-31") == "D 3: 9500 g: Peru pool 8000, AMA-1 1500"

    for (buyer, id) in [(copy it.urs, copy it.aare), (copy it.zoe, copy it.zeller)] {
      for year in [2026, 2027] {
        (first, last) = (day("{year}-01-01"), day("{year}-12-31"))
        expect it.staff.send(Server.statements.preview(id, first, last))
          == buyer.send(Server.statements.open(first, last))
      }
    }
  })
}

test "it opens on this year, takes any period that runs forward, and is only for its buyer" {
  play(() => {
    it = three_sales()
    opened = it.zoe.send(Server.statements.open(none, none))
    expect "{opened.buyer_name}, {opened.first} to {opened.last}: {opened.grams}"
      == "Zeller (Bern), 2027-01-01 to 2027-12-31: 9500"
    expect stated(it.urs, "0001-01-01", "9999-12-31").starts_with("D 2, 1: 19500 g")
    expect stated(it.urs, "2026-11-10", "2026-11-09") fails e
      and e.message == "The last day can't be before the first."

    for outsider in [it.rosa, it.staff] {
      expect outsider.send(Server.statements.open(none, none)) fails e and e.kind is :forbidden
    }

    expect it.urs.send(Server.statements.preview(it.zeller, none, none)) fails e
      and e.kind is :forbidden
    expect it.staff.send(Server.statements.preview("nobody", none, none)) fails e
      and e.kind is :not_found
  })
}

test "a canceled delivery leaves the statement" {
  play(() => {
    it = three_sales()
    _ = it.staff.send(blending([of_blend(1, 71_000)]))
    it.staff.send(Server.deliveries.cancel(1))
    expect stated(it.urs, "2026-01-01", "2026-12-31")
      == "D 2: 9500 g: Peru pool 6000, LUZ-1 2000, Ghana pool 1500"
  })
}

test "single grams are delivered in the order that their lots were recorded, until none is left" {
  play(() => {
    staff = signed_in("admin")
    (luz, aare) = (add_farm(staff, "Finca Luz", :peru), add_buyer(staff, "Aare"))
    approve_buyer(seated(staff, "rosa", :farm(luz)), aare)
    urs = seated(staff, "urs", :buyer(aare))
    recipe = ["A", "B", "C"].map(label => of_lot(add_lot(staff, luz, label, 1), 1))
    blend = staff.send(blending(recipe.reversed()))
    for at, label in ["A", "B", "C"] {
      date = "2027-02-2{at}"
      _ = staff.send(delivering(blend, aare, 1, on: date))
      expect stated(urs, date, date) == "D {at + 1}: 1 g: {label} 1"
    }

    expect staff.send(delivering(blend, aare, 1)) fails e and e.kind is :invalid
  })
}

test "a blend that's too deep to blend again can be delivered" {
  play(() => {
    staff = signed_in("admin")
    (luz, aare) = (add_farm(staff, "Finca Luz", :peru), add_buyer(staff, "Aare"))
    var last = staff.send(blending([of_lot(add_lot(staff, luz, "LUZ-1", 1_000), 1_000)]))
    for _ in 0..24 { last = staff.send(blending([of_blend(last, 1_000)])) }
    expect staff.send(blending([of_blend(last, 1_000)])) fails e
      and e.message.contains("too many blends")

    _ = staff.send(delivering(last, aare, 1_000))
    expect summary(staff.send(Server.statements.preview(aare, none, none)))
      == "D 1: 1000 g: Peru pool 1000"
  })
}
