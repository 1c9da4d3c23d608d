// Two buyers may share a name, and so may two farms. So wherever one is named, its town or its
// region has to follow, and the two together have to look different from any other's.
import test_tabs { BrowserTab, css }
import server/scenarios { TestClient }
import ./helpers/accounts { seated, signed_in }
import ./helpers/records {
  add_buyer, add_farm, add_lot, approve_buyer, blending, delivering, of_lot,
}
import ./main { play }
import ./releases

with scenarios, test_tabs

const namesakes: List<(Text, List<Text>)> = [
  ("Aare", ["Bern", "Zug"]),
  ("El Sol", ["Cusco", "Piura"]),
]

// In the diagram, a weight comes between the name and the place.
fn check_screen(tab: BrowserTab) {
  screen = tab.screen()
  for (name, places) in namesakes {
    mentions = screen.split_text(name).list()[1..].map(rest => Text("{name}{rest.first_bytes(12)}"))
    expect mentions.filter(mention => not places.any(place => mention.contains(place))) == []
  }
}

test "no screen names a buyer or a farm without its place" {
  set_time_limit(3m)
  play(() => {
    staff = signed_in("admin")
    buyer_ids = ["Bern", "Zug"].map(town => add_buyer(staff, "Aare", town))
    farm_ids = ["Cusco", "Piura"].map(region => add_farm(staff, "El Sol", :peru, region))
    farmers = List.filled_by(2, at => seated(staff, "farmer-{at}", :farm(farm_ids[at])))
    recipe = List.filled_by(2, at => of_lot(add_lot(staff, farm_ids[at], "L-{at}", 9), 5))
    batch = staff.send(blending(recipe))
    staff.send(Server.releases.release(batch, buyer_ids[0]))
    _ = staff.send(delivering(batch, buyer_ids[0], 4))
    :lot(lot_id) = recipe[0].source else never
    for farmer in farmers { approve_buyer(farmer, buyer_ids[0]) }
    buyer = seated(staff, "urs", :buyer(buyer_ids[0]))

    // Each is a screen, and something to press there.
    (person, address, control) = each<(TestClient, Text, Text?)>(
      (copy staff, "/blends", none),
      (copy staff, "/blends/1", "Outline"),
      (copy staff, "/blends/1?buyer={buyer_ids[0]}", none),
      (copy staff, "/blends/1?buyer={buyer_ids[1]}", css(".preview-bar button")),
      (copy staff, "/blends/new", "Add a lot or a blend"),
      (copy staff, "/lots", "Filter by Farm"),
      (copy staff, "/lots/{lot_id}", none),
      (copy staff, "/deliveries", "Filter by Buyer"),
      (copy staff, "/deliveries", "Cancel D-0001"),
      (copy staff, "/buyers/{buyer_ids[0]}/statement", none),
      (copy staff, "/farms", css("tbody tr:first-child .people button")),
      (copy staff, "/buyers", css("tbody tr:first-child .people button")),
      (copy staff, "/people", none),
      (copy farmers[0], "/my-farm", css(".buyer:last-child button")),
      (copy buyer, "/batches", none),
      (copy buyer, "/statement", none),
      (copy buyer, "/batches/1", "Outline"),
    )

    tab = person.open_tab(address)
    check_screen(tab)
    if control is some(target) { tab.click(target) }
    check_screen(tab)
    expect namesakes.any(((name, _)) => tab.screen().contains(name))
  })
}

// Each of these is drawn as one space, and as nothing.
const gaps: List<Text> = [" ", "  ", "\t", "\n", "\u{a0}", " \u{200b} ", "\u{202f}"]
const blanks: List<Text> = ["", "\u{ad}", "\u{200b}", "\u{200e}", "\u{2060}", "\u{feff}"]

data Disguise { gap: u8, blank: u8, at: u8 }

fn Disguise.of(self, first: Str, second: Str) -> Text {
  (gap, blank) = (gaps[Int(@gap) % gaps.size], blanks[Int(@blank) % blanks.size])
  at = Int(@at) % (first.size + 1)
  "{first[..at]}{blank}{first[at..]}{gap}{second}"
}

test "whatever reads the same as another's name, place or label is refused" (
  one: Disguise,
  other: Disguise,
) {
  play(() => {
    staff = signed_in("admin")
    (name, place) = (one.of("El", "Sol"), one.of("San", "Juan"))
    farm_id = add_farm(staff, name, :peru, place)
    _ = (add_buyer(staff, name, place), add_lot(staff, farm_id, name, 1))

    (same_name, same_place) = (other.of("El", "Sol"), other.of("San", "Juan"))
    expect add_farm(staff, same_name, :peru, same_place) fails e and e.field == "name"
    expect add_buyer(staff, same_name, same_place) fails e and e.field == "name"
    expect add_lot(staff, farm_id, same_name, 1) fails e and e.field == "label"

    // A difference that shows is enough.
    for new_name in [Text("ElSol"), other.of("El", "Sól")] {
      _ = add_farm(staff, new_name, :peru, same_place)
      _ = (add_buyer(staff, new_name, same_place), add_lot(staff, farm_id, new_name, 1))
    }
  })
}
