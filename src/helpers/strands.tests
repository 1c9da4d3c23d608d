// Writes what's in a batch or a statement as text, to compare with an answer worked out by hand.
import server/scenarios { TestClient }
import ../../share/traces { NamedFarm, Strand }
import ../releases
import ./records { blending, of_blend }

// Such as "LUZ-1 200" or "Peru pool 40 via 2 via 1". A lot follows its farm's name if that's among
// `farms`.
pub fn describe(strands: [Strand], farms: [NamedFarm] = []) -> List<Text> {
  strands.map(strand => {
    Strand { origin, route, grams } = strand
    farm = farms.first_where(it => it.id == origin.lot?.farm_id).map(it => Text("{it.name} "))
    source = origin.lot?.label else "{origin.country.label} pool"
    "{farm else ""}{source} {grams}" + route.map(number => " via {number}").join("")
  })
}

// What staff see in a blend, with the heaviest first, and without the routes.
pub fn contents(staff: TestClient, number: Int) -> Text {
  strands = staff.send(Server.releases.preview(number, none)).strands
  describe(strands.map(it => Strand { ..it, route: [] })).join(", ")
}

// Makes a blend of part of another, and returns its contents.
pub fn take_part(staff: TestClient, number: Int, grams: Int) -> Text {
  contents(staff, staff.send(blending([of_blend(number, grams)])))
}
