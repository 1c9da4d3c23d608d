// Writes what's in a batch or a statement as text, to compare with an answer worked out by hand.
import server/scenarios { TestClient }
import ../../share/traces { Strand }
import ../releases
import ./records { blending, of_blend }

pub fn label_of(strand: Strand) -> Text {
  strand.origin.lot?.label else panic("staff see every label")
}

// What staff see in a blend, with the heaviest share first.
pub fn contents(staff: TestClient, number: Int) -> Text {
  strands = staff.send(Server.releases.preview(number, none)).strands
  named = strands.map(it => (label_of(it), it.grams))
  named.sorted().sorted_by(it => -it.1).map(((label, grams)) => "{label} {grams}").join(", ")
}

// Makes a blend of part of another, and returns its contents.
pub fn take_part(staff: TestClient, number: Int, grams: Int) -> Text {
  contents(staff, staff.send(blending([of_blend(number, grams)])))
}
