// A plain model of who signs in for two farms, and who made each of their choices. Everyone is
// called Rosa, so only their addresses tell them apart.
import random
import server/scenarios { TestClient, anonymous, checkpoint }
import ./consent
import ./farms
import ./helpers/accounts { id_of, mailed_code, seated, signed_in }
import ./helpers/records { add_buyer, add_farm, approve_buyer }
import ./main { play }
import ./my_farm
import ./people
import ./reset

with scenarios

// `client` is none until they've accepted.
data Farmer {
  mailbox: Text,
  farm: Int,
  code: Text = "",
  client: TestClient?,
  is_disabled: Bool = false,
}

fn Farmer.shown(self) -> Text { "Rosa ({@mailbox}@example.com)" }

// Each farm's page is read by its first farmer, who is never disabled.
data Roster {
  staff: TestClient,
  buyer_id: Text,
  farm_ids: List<Text> = [],
  farmers: List<Farmer> = [],
  choices: List<Farmer> = [],
}

fn Roster.new() -> Roster {
  staff = signed_in("admin")
  var roster = Roster { staff, buyer_id: add_buyer(staff, "Aare") }
  for farm in 0..2 {
    id = add_farm(staff, "Farm {farm}", :peru)
    client = seated(staff, "first-{farm}", :farm(id), called: "Rosa")
    roster.farm_ids.push(id)
    roster.farmers.push(Farmer { mailbox: "first-{farm}", farm, client })
  }

  roster
}

fn Roster.take_step(edit self, edit dice: random.Rng, mailbox: Str) {
  at = dice.below(@farmers.size)
  farmer = copy @farmers[at]
  match dice.below(5) {
    0 => @invite(mailbox, dice.below(2))
    1 if at >= 2 => @set_disabled(at, not farmer.is_disabled)
    2 if farmer.client is none => @withdraw(at)
    _ if farmer.is_disabled => {}
    _ if farmer.client is some(client) => @choose(farmer, client)
    else => @accept(at)
  }
}

fn Roster.invite(edit self, mailbox: Str, farm: Int) {
  since = checkpoint()
  @staff.send(Server.people.invite_to(:farm(@farm_ids[farm]), "Rosa", "{mailbox}@example.com"))
  @farmers.push(Farmer { mailbox, farm, code: mailed_code(mailbox, since), client: none })
}

fn Roster.withdraw(edit self, at: Int) {
  farmer = @farmers.remove(at)
  @staff.send(Server.people.withdraw(id_of(@staff, farmer.mailbox)))
}

fn Roster.accept(edit self, at: Int) {
  edit farmer = @farmers[at]
  anonymous().send(Server.reset.set_password(farmer.code, "a-password"))
  farmer.client = signed_in(farmer.mailbox)
}

// Disabling someone ends their session or their link, so they need a new one afterwards.
fn Roster.set_disabled(edit self, at: Int, is_disabled: Bool) {
  edit farmer = @farmers[at]
  @staff.send(Server.people.set_disabled(id_of(@staff, farmer.mailbox), is_disabled))
  farmer.is_disabled = is_disabled
  if is_disabled { return }
  if farmer.client is not none {
    farmer.client = signed_in(farmer.mailbox)
  } else {
    since = checkpoint()
    seat = people.Seat.farm(@farm_ids[farmer.farm])
    @staff.send(Server.people.invite_to(seat, "Rosa", "{farmer.mailbox}@example.com"))
    farmer.code = mailed_code(farmer.mailbox, since)
  }
}

// Each choice undoes the farm's last one.
fn Roster.choose(edit self, farmer: Farmer, client: TestClient) {
  if @choices.count(it => it.farm == farmer.farm) % 2 == 0 {
    approve_buyer(client, @buyer_id)
  } else {
    client.send(Server.consent.withdraw(@buyer_id))
  }

  @choices.push(farmer)
}

fn Roster.check_farm(self, farm: Int) {
  reader = @farmers[farm].client else never
  present = @farmers.filter(it => it.farm == farm and not it.is_disabled)
  expect reader.send(Server.my_farm.overview()).people == present.map(it => it.shown())
  expect reader.send(Server.consent.history()).reversed().map(it => it.made_by)
    == @choices.filter(it => it.farm == farm).map(it => it.shown())
  expect @staff.send(Server.farms.list())[farm].people == present.map(_ => Text("Rosa")).join(", ")
}

test "a farm's page has just its own people and choices, each with the right address" {
  set_time_limit(2m)
  seed = each(0..8)
  play(() => {
    var roster = Roster(), dice = random.new(seed)
    for step in 0..40 {
      roster.take_step(edit dice, "rosa-{step}")
      for farm in 0..2 { roster.check_farm(farm) }
    }
  })
}
