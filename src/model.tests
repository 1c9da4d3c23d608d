// A plain model of the whole factory. Each step is taken in the model and on the server, and then
// all that staff, buyers and farmers are sent is compared. The vats are in helpers/vats.tests.
import calls { Edit, ExportCall }
import random
import time
import server/scenarios { TestClient, kill, start }
import ../share/countries { Country }
import ../share/traces { DeliveryNote, NamedFarm, NamedLot, Origin, Strand, Trace }
import ./batches
import ./blends { Ingredient }
import ./consent
import ./deliveries
import ./farms { FarmDetails }
import ./helpers/accounts { seated, signed_in }
import ./helpers/records { add_buyer, add_farm, add_lot, approve_buyer, blending, day, delivering }
import ./helpers/vats { Scoop, Sevenths, ModelPortion, Vat, put_back, roll }
import ./lots { LotDetails }
import ./main { play }
import ./my_farm { Story }
import ./releases
import ./statements
import ./whereabouts

// Farms, lots and buyers refer to each other by their positions.
data ModelFarm {
  id: Text,
  farmer: TestClient,
  details: FarmDetails,
  story: Story = "",
  choices: List<(Int, Bool)> = [],
}

data ModelLot { id: Text, farm: Int, label: Text, grams: Int }
data ModelBuyer { id: Text, name: Text, client: TestClient, numbers: Set<Int> = Set() }

data ModelDelivery { note: DeliveryNote, buyer: Int, portions: List<ModelPortion> }

data Model {
  staff: TestClient,
  farms: List<ModelFarm> = [],
  lots: List<ModelLot> = [],
  buyers: List<ModelBuyer> = [],
  vats: List<Vat> = [],
  recorded: Map<Int, List<ModelPortion>> = Map(),  // what went into each blend
  last_number: Int = 0,
  deliveries: List<ModelDelivery> = [],  // with the newest first
  last_delivery: Int = 0,
}

// Two farms portion a country, and one pool can have up to four lots.
fn Model.new() -> Model {
  var model = Model { staff: signed_in("admin") }
  for (name, country) in [("luz", Country.peru), ("sol", :peru), ("kofi", :ghana)] {
    id = add_farm(model.staff, name, country, "{name} valley")
    model.farms.push(ModelFarm {
      id,
      farmer: seated(model.staff, name, :farm(id)),
      details: FarmDetails { name, region: "{name} valley", country },
    })
  }

  for lot, (farm, grams) in [(0, 1_003), (0, 10), (1, 700), (1, 10), (2, 99)] {
    id = add_lot(model.staff, model.farms[farm].id, "L-{lot}", grams)
    model.lots.push(ModelLot { id, farm, label: "L-{lot}", grams })
    model.vats.push(Vat { source: :lot(id), portions: [ModelPortion { lot, route: [], grams }] })
  }

  for name in ["aare", "zeller"] {
    id = add_buyer(model.staff, name)
    model.buyers.push(ModelBuyer { id, name, client: seated(model.staff, name, :buyer(id)) })
  }

  model
}

// ## Steps

type FarmAt = Int where 0 <= it < 3
type LotAt = Int where 0 <= it < 5
type BuyerAt = Int where 0 <= it < 2

// How much of a lot is left once it has been weighed again. Less than none is refused.
type Left = Int where -1 <= it <= 2

// A day of February. The blends are made on the 10th, so the 9th is refused.
type Day = Int where 9 <= it <= 12

fn february(date: Int) -> time.Date { day("2027-02-{date.zero_pad(2)}") }

// A blend or a delivery is counted back from the last number, so it may have gone.
type Step =
  | mix(Scoop, Scoop, Scoop)
  | delete(blend: u8)
  | release(blend: u8, buyer: BuyerAt)
  | take_back(blend: u8, buyer: BuyerAt)
  | deliver(blend: u8, buyer: BuyerAt, sevenths: Sevenths, on: Day)
  | cancel(delivery: u8)
  | choose(farm: FarmAt, buyer: BuyerAt, is_approved: Bool)
  | correct_lot(lot: LotAt, farm: FarmAt?, left: Left?)
  | correct_farm(farm: FarmAt, is_in_peru: Bool)
  | restart

type Steps = List<Step> where it.size <= 12

// `mark` is different for each step, and goes in whatever it types.
fn Model.take_step(edit self, step: Step, mark: Int) {
  match step {
    :mix(first, second, third) => @mix([first, second, third])
    :delete(blend) => @delete(@number_of(blend))
    :release(blend, buyer) => {
      number = @number_of(blend)
      call = Server.releases.release(number, @buyers[buyer].id)
      if @send_if(@recorded.has(number), call) { @buyers[buyer].numbers.add(number) }
    }
    :take_back(blend, buyer) => {
      number = @number_of(blend)
      call = Server.releases.take_back(number, @buyers[buyer].id)
      if @send_if(@notes_for(buyer).all(note => note.blend != number), call) {
        _ = @buyers[buyer].numbers.swap_remove(number)
      }
    }
    :deliver(blend, buyer, sevenths, on) => @deliver(@number_of(blend), buyer, sevenths, on)
    :cancel(delivery) => @cancel(@last_delivery - Int(delivery) % max(1, @last_delivery))
    :choose(farm, buyer, is_approved) => @choose(farm, buyer, is_approved)
    :correct_lot(lot, farm, left) => @correct_lot(lot, farm, left, mark)
    :correct_farm(farm, is_in_peru) =>
      @correct_farm(farm, if is_in_peru { :peru } else { :ghana }, mark)
    :restart => {
      kill()
      start([])
    }
  }
}

fn Model.number_of(self, blend: u8) -> Int { @last_number - Int(blend) % max(1, @last_number) }

// Staff send the call either way. It has to be accepted if it's valid, and else refused in words.
fn Model.send_if<T: Owned>(self, is_valid: Bool, call: ExportCall<T>) -> Bool {
  if is_valid {
    _ = @staff.send(call)
  } else {
    expect @staff.send(call) fails e and e.kind is :invalid | :not_found
  }

  is_valid
}

fn Model.mix(edit self, scoops: [Scoop]) {
  var wanted = Map<Int, Int>()
  for scoop in scoops {
    at = Int(scoop.vat) % @vats.size
    wanted[at] = max(1, @vats[at].left() * scoop.sevenths / 7)
  }

  recipe = wanted.map((at, grams) => Ingredient { source: @vats[at].source, grams })
  if not @send_if(wanted.all((at, grams) => grams <= @vats[at].left()), blending(recipe)) { return }

  var mixture = List<ModelPortion>()
  for at, grams in wanted { mixture.append(@vats[at].take_out(grams)) }

  @last_number += 1
  @recorded[@last_number] = mixture
  @vats.push(Vat { source: :blend(@last_number), portions: mixture })
}

fn Model.delete(edit self, number: Int) {
  at = @vats.find_where(vat => vat.source == :blend(number))
  is_untouched = at is some(found) and @recorded.get(number) == @vats[found].portions
  is_released = @buyers.any(buyer => buyer.numbers.has(number))
  if not @send_if(is_untouched and not is_released, Server.blends.delete(number)) { return }

  deleted = @vats.remove(at else never)
  put_back(edit @vats, deleted.portions)
  _ = @recorded.swap_remove(number)
}

fn Model.deliver(edit self, blend: Int, buyer: Int, sevenths: Int, on: Day) {
  at = @vats.find_where(vat => vat.source == :blend(blend))
  left = if at is some(found) { @vats[found].left() } else { 0 }
  grams = max(1, left * sevenths / 7)
  call = delivering(blend, @buyers[buyer].id, grams, on: "{february(on)}")
  if not @send_if(grams <= left and on >= 10, call) { return }

  @last_delivery += 1
  note = DeliveryNote { number: @last_delivery, blend, delivered_on: february(on), grams }
  portions = @vats[at else never].take_out(grams)
  later = @deliveries.count(it => it.note.delivered_on > note.delivered_on)
  @deliveries.insert(later, ModelDelivery { note, buyer, portions })
  @buyers[buyer].numbers.add(blend)
}

fn Model.cancel(edit self, number: Int) {
  at = @deliveries.find_where(it => it.note.number == number)
  if not @send_if(at is not none, Server.deliveries.cancel(number)) { return }

  canceled = @deliveries.remove(at else never)
  put_back(edit @vats, canceled.portions)
}

fn Model.notes_for(self, buyer: Int) -> List<DeliveryNote> {
  @deliveries.filter(it => it.buyer == buyer).map(it => it.note)
}

fn ModelFarm.approves(self, buyer: Int) -> Bool {
  @choices.last_where(it => it.0 == buyer)?.1 == true
}

fn Model.choose(edit self, at: Int, buyer: Int, is_approved: Bool) {
  edit farm = @farms[at]
  if is_approved {
    approve_buyer(farm.farmer, @buyers[buyer].id)
  } else {
    farm.farmer.send(Server.consent.withdraw(@buyers[buyer].id))
  }

  if farm.approves(buyer) != is_approved { farm.choices.push((buyer, is_approved)) }
}

fn Model.details_of(self, lot: ModelLot) -> LotDetails {
  LotDetails {
    farm_id: @farms[lot.farm].id,
    label: lot.label,
    grams: lot.grams,
    received_on: day("2027-02-01"),
  }
}

// A lot can move at any time. The model keeps no trace of the farm that it had before, so all
// that's sent afterwards has to read as if the lot had always been the new farm's.
fn Model.correct_lot(edit self, at: Int, farm: FarmAt?, left: Left?, mark: Int) {
  was = copy @lots[at]
  used = was.grams - @vats[at].left()
  grams = if left is some(extra) { max(1, used + extra) } else { was.grams }
  now = ModelLot { id: was.id, farm: farm else was.farm, label: "L-{at}-{mark}", grams }
  call = Server.lots.update(was.id, Edit.of(@details_of(was), @details_of(now)))
  if not @send_if(grams >= used, call) { return }

  @lots[at] = now
  @vats[at].portions[0].grams = grams - used
}

fn Model.correct_farm(edit self, at: Int, country: Country, mark: Int) {
  edit farm = @farms[at]
  details = FarmDetails { name: "Farm {mark}", region: "Region {mark}", country }
  _ = @staff.send(Server.farms.update(farm.id, Edit.of(farm.details, details)))
  farm.details = details

  story = Story("Story {mark}")
  _ = farm.farmer.send(Server.my_farm.set_story(Edit.of(farm.story, story)))
  farm.story = story
}

// ## What each person should be sent

// With no buyer, this is for staff. A list of batches and a statement are brief, and have no routes
// or stories.
fn Model.origins(
  self,
  portions: [ModelPortion],
  buyer: Int?,
  is_brief: Bool,
) -> (List<Strand>, List<NamedFarm>) {
  var strands = List<Strand>(), named = List<NamedFarm>()
  for portion in portions {
    lot = @lots[portion.lot]
    farm = @farms[lot.farm]
    var origin = Origin { country: farm.details.country }
    if buyer is none or farm.approves(buyer else never) {
      origin.lot = NamedLot { farm_id: farm.id, label: lot.label }
      story: Text = if is_brief { "" } else { farm.story }
      card = NamedFarm { id: farm.id, name: farm.details.name, region: farm.details.region, story }
      if not named.has(card) { named.push(card) }
    }

    route: List<Int> = if is_brief { [] } else { portion.route }
    match strands.find_where(it => it.origin == origin and it.route == route) {
      some(at) => strands[at].grams += portion.grams
      none => strands.push(Strand { origin, route, grams: portion.grams })
    }
  }

  (in_order(strands), named.sorted_by(it => it.id[..]))
}

fn Model.check_view(self, shown: Trace, number: Int, buyer: Int?, is_brief: Bool = false) {
  (strands, named) = @origins(@recorded[number], buyer, is_brief)
  earlier = Set.of(strands.flat_map(strand => strand.route))
  expect shown.batch.number == number and shown.grams == strands.sum(it => it.grams)
  expect in_order(shown.strands) == strands
  expect shown.farms.sorted_by(it => it.id[..]) == named
  expect shown.blends.map(it => it.number).sorted() == earlier.keys().sorted()

  own = @deliveries.filter(it => it.buyer == buyer and it.note.blend == number and not is_brief)
  expect shown.deliveries == own.map(it => it.note)
}

fn Model.check_statement(self, buyer: Int, first: time.Date, last: time.Date) {
  shown = @buyers[buyer].client.send(Server.statements.open(first, last))
  expect @staff.send(Server.statements.preview(@buyers[buyer].id, first, last)) == shown

  own = @deliveries.filter(it => it.buyer == buyer and first <= it.note.delivered_on <= last)
  (strands, named) = @origins(own.flat_map(it => it.portions), buyer, true)
  expect shown.deliveries == own.map(it => it.note) and shown.grams == strands.sum(it => it.grams)
  expect in_order(shown.strands) == strands
  expect shown.farms.sorted_by(it => it.id[..]) == named
}

fn in_order(strands: [Strand]) -> List<Strand> {
  strands.sorted_by(
    it => (it.origin.country.name, Text(it.origin.lot?.label else ""), it.route[..])
  )
}

fn Model.check_buyer(self, at: Int) {
  ModelBuyer { id, client, numbers, .. } = @buyers[at]
  for number in 1..=@last_number {
    if @recorded.has(number) {
      preview = @staff.send(Server.releases.preview(number, id))
      @check_view(preview, number, at)
      if numbers.has(number) { expect client.send(Server.batches.open(number)) == preview }
    }

    if not numbers.has(number) {
      expect client.send(Server.batches.open(number)) fails e and e.kind is :not_found
    }
  }

  listed = client.send(Server.batches.list())
  expect listed.map(it => it.batch.number) == numbers.keys().sorted().reversed()
  for brief in listed { @check_view(brief, brief.batch.number, at, is_brief: true) }

  @check_statement(at, february(10), february(12))
  @check_statement(at, february(11), february(11))
}

fn Model.check_farmer(self, at: Int) {
  farm = @farms[at]
  var own = List<(Text, Int, Int)>()
  for i, lot in @lots {
    if lot.farm == at {
      own.push((lot.label, lot.grams, lot.grams - @vats[i].left()))
    }
  }

  overview = farm.farmer.send(Server.my_farm.overview())
  expect overview.name == farm.details.name and overview.story == farm.story
  expect overview.lots.map(it => (it.label, it.grams, it.used)) == own
  expect farm.farmer.send(Server.consent.history()).map(it => (it.buyer, it.is_approved))
    == farm.choices.reversed().map(it => (Text("{@buyers[it.0].name} (Bern)"), it.1))

  offered = farm.farmer.send(Server.consent.offered())
  for i, buyer in @buyers {
    count = buyer.numbers.count(number => @recorded[number].any(it => @lots[it.lot].farm == at))
    expect offered[i].is_approved == farm.approves(i) and offered[i].batch_count == count

    delivered = @deliveries.filter(it => it.buyer == i).flat_map(it => it.portions)
    expect offered[i].delivered_grams
      == delivered.filter(it => @lots[it.lot].farm == at).sum(it => it.grams)
  }
}

fn Model.check_staff(self) {
  for number, _ in @recorded {
    @check_view(@staff.send(Server.releases.preview(number, none)), number, none)
  }

  expect @staff.send(Server.blends.stocks()).map(it => (it.source, it.left))
    == @vats.map(vat => (vat.source, vat.left()))

  listed = @staff.send(Server.lots.list()).reversed()
  expect listed.map(it => it.details) == @lots.map(lot => @details_of(lot))
  for at, lot in @lots {
    FarmDetails { name, region, country } = @farms[lot.farm].details
    expect listed[at].farm_name == "{name} ({region})" and listed[at].country == country
    @check_whereabouts(at)
  }

  expect @staff.send(Server.deliveries.list(none)).map(it => (it.number, it.buyer_id, it.grams))
    == @deliveries.map(it => (it.note.number, @buyers[it.buyer].id, it.note.grams))
}

fn weight_of_lot(portions: [ModelPortion], lot: Int) -> Int {
  portions.filter(portion => portion.lot == lot).sum(portion => portion.grams)
}

fn Model.check_whereabouts(self, lot: Int) {
  blended = @vats[@lots.size..].reversed().map(it => (it.source, weight_of_lot(it.portions, lot)))
  delivered = @deliveries.map(it => (it.note.number, weight_of_lot(it.portions, lot)))
  found = @staff.send(Server.whereabouts.find(@lots[lot].id))
  expect found.in_blends.map(it => (it.other.source, it.grams)) == blended.filter(it => it.1 > 0)
  expect found.in_deliveries.map(it => (it.delivery.number, it.grams))
    == delivered.filter(it => it.1 > 0)
  expect found.lot.left + blended.sum(it => it.1) + delivered.sum(it => it.1) == @lots[lot].grams
}

fn compare_with_model(steps: [Step]) {
  play(() => {
    var model = Model()
    for mark, step in steps {
      model.take_step(step, mark)
      model.check_staff()
      for at in 0..model.buyers.size { model.check_buyer(at) }
      for at in 0..model.farms.size { model.check_farmer(at) }
    }
  })
}

test "everyone is sent just what the model says, after each step" (steps: Steps) with scenarios {
  set_time_limit(5m)

  // Each run starts with a released batch of all three farms' cocoa, so that few steps are enough.
  scoops = [0, 2, 4].map(vat => Scoop { vat: u8(vat), sevenths: 3 })
  opening: List<Step> = [:mix(scoops[0], scoops[1], scoops[2]), :release(0, 0)]
  compare_with_model(opening + steps)
}

// Generated steps are too few to blend a blend, release it, and then change what's behind it.
test "the same holds through fifty-four steps" with scenarios {
  set_time_limit(5m)
  var dice = random.new(each(0..16)), steps = List<Step>()
  for _ in 0..54 { steps.push(roll_step(edit dice)) }
  compare_with_model(steps)
}

fn roll_step(edit dice: random.Rng) -> Step {
  (blend, farm, lot, buyer) = (u8(dice.below(256)), dice.below(3), dice.below(5), dice.below(2))
  match dice.below(27) {
    0..=4 => :mix(roll(edit dice), roll(edit dice), roll(edit dice))
    5 => :delete(blend)
    6 => :delete(0)
    7..=9 => :release(blend, buyer)
    10 => :take_back(blend, buyer)
    11..=15 => :choose(farm, buyer, dice.below(5) < 3)
    16 => :correct_lot(lot, none, Left(dice.below(4) - 1))
    17 => :correct_lot(lot, FarmAt(farm), none)
    18 => :correct_farm(farm, dice.below(2) == 0)
    19..=23 => :deliver(blend, buyer, Sevenths(dice.below(8) + 1), Day(dice.below(4) + 9))
    24 | 25 => :cancel(u8(dice.below(256)))
    else => :restart
  }
}
