// The books of an olive mill. Record each delivery and each step, in the order that they happened.
part proofs/mill

import ./exact
import ./lineage { Assay, Lineage, Portion }
import ./names { show_name }
import ./shares { Shares }
import ./weight { Kg, PositiveWeight, Weight }

pub type Material = fruit | oil
pub type LossKind = pulp | sediment | spillage

// What each operation draws, and what its loss is booked as. All of them yield oil.
pub table Operation | input: Material | loss: LossKind {
  press             | :fruit          | :pulp
  blend             | :oil            | :spillage
  rack              | :oil            | :sediment
  bottle            | :oil            | :spillage
}

// Weighed fruit, which is tipped into the vessel `into`. No two deliveries have the same ticket.
pub data Delivery { ticket: Text, grower: Text, weight: PositiveWeight, into: Text }

// Draws from some vessels, loses a part of that, and puts the rest in `into`. That's a new lot if
// the operation is bottling, and otherwise a vessel.
pub data Step {
  operation: Operation,
  draws: Map<Text, PositiveWeight>,
  into: Text,
  oil: Weight,
  loss: Weight = 0,
}

pub type Refusal =
  | ticket_taken(ticket: Text)
  | lot_taken(lot: Text)
  | empty_lot(lot: Text)
  | nothing_drawn
  | overdrawn(vessel: Text, held: Weight, wanted: Weight)
  | wrong_material(vessel: Text, held: Material, wanted: Material)
  | unbalanced(drawn: Weight, oil: Weight, loss: Weight)
  | too_heavy

pub Refusal is Shown {
  fn text(self) -> Text {
    match self {
      :ticket_taken(ticket) => "there's already a delivery with ticket {show_name(ticket)}"
      :lot_taken(lot) => "lot {show_name(lot)} is already bottled"
      :empty_lot(lot) => "lot {show_name(lot)} would have no oil in it"
      :nothing_drawn => "the step draws from no vessel"
      :overdrawn(vessel, held, wanted) =>
        "can't draw {wanted} kg from {show_name(vessel)}, which holds {held} kg"
      :wrong_material(vessel, held, wanted) =>
        "{show_name(vessel)} holds {held.name}, not {wanted.name}"
      :unbalanced(drawn, oil, loss) =>
        "{drawn} kg was drawn, which isn't {oil} kg of oil plus {loss} kg lost"
      :too_heavy => "the deliveries would add up to more than the books can count"
    }
  }
}

type Contents { material: Material, portion: Portion }
type Loss { kind: LossKind, portion: Portion }

pub type Mill {
  pub readonly delivered: Weight = 0,
  lineage: Lineage = Lineage.new(),
  deliveries: Map<Text, Portion> = Map(),
  vessels: Map<Text, Contents> = Map(),  // An empty vessel has no entry.
  lots: Map<Text, Portion> = Map(),
  losses: List<Loss> = [],
}
  // All that was delivered is in a vessel, in a lot or recorded as lost.
  claim @delivered == @deliveries.values().sum(delivery => delivery.weight)
  claim @delivered
    == total_held(@vessels)
      + @lots.values().sum(lot => lot.weight)
      + @losses.sum(loss => loss.portion.weight)

  // So is each grower's own fruit.
  claim every assay: Assay {
    if @lineage.fits(assay) {
      @deliveries.values().sum(delivery => assay.theirs(delivery))
        == theirs_in_all(@vessels, assay)
          + @lots.values().sum(lot => assay.theirs(lot))
          + @losses.sum(loss => assay.theirs(loss.portion))
    }
  }

  // Everything is of a batch that's in the graph.
  claim every _, delivery in @deliveries { delivery.batch < @lineage.size() }
  claim every _, lot in @lots { lot.batch < @lineage.size() }
  claim are_known(@vessels, @lineage)

spec fn are_known(vessels: Map<Text, Contents>, lineage: Lineage) -> Bool {
  every _, contents in vessels { contents.portion.batch < lineage.size() }
}

spec fn holds(vessels: Map<Text, Contents>, lineage: Lineage, vessel: Str, source: Int) -> Bool {
  vessels.get(vessel) is some(contents) and lineage.contains(contents.portion.batch, source)
}

// Whether any of a delivery is in a vessel, or in a lot. The claims of `deliver` and `apply` say
// how each event changes these, and those of `trace` say that it reports them.
pub spec fn Mill.vessel_has(self, vessel: Str, ticket: Str) -> Bool {
  @deliveries.get(ticket) is some(delivery) and holds(@vessels, @lineage, vessel, delivery.batch)
}

pub spec fn Mill.lot_has(self, lot: Str, ticket: Str) -> Bool {
  @deliveries.get(ticket) is some(delivery)
    and @lots.get(lot) is some(portion)
    and @lineage.contains(portion.batch, delivery.batch)
}

spec fn total_held(vessels: Map<Text, Contents>) -> Kg {
  vessels.values().sum(contents => contents.portion.weight)
}

spec fn weight_in(vessels: Map<Text, Contents>, vessel: Str) -> Kg {
  vessels.get(vessel)?.portion.weight else 0
}

spec fn material_in(vessels: Map<Text, Contents>, vessel: Str) -> Material? {
  vessels.get(vessel)?.material
}

// An assay follows one grower's fruit. The terms below are that grower's grams in each place, times
// the assay's scale. The claims of `deliver` and `apply` say how each event changes them, and those
// of the `shares_` methods say that they report them.
internal spec fn Mill.fits(self, assay: Assay) -> Bool { @lineage.fits(assay) }

// Every grower has an assay that fits, so a claim about all that fit leaves nobody out.
internal spec fn Mill.assay_of(self, grower: Text) -> Assay {
  claim @fits(result), result.grower == grower

  @lineage.assay_of(grower)
}

internal spec fn Mill.theirs_in_vessel(self, vessel: Str, assay: Assay) -> Int {
  theirs_in(@vessels, vessel, assay)
}

internal spec fn Mill.theirs_in_lot(self, lot: Str, assay: Assay) -> Int {
  assay.theirs_if_any(@lots.get(lot))
}

internal spec fn Mill.theirs_delivered(self, assay: Assay) -> Int {
  @deliveries.values().sum(delivery => assay.theirs(delivery))
}

internal spec fn Mill.theirs_held(self, assay: Assay) -> Int { theirs_in_all(@vessels, assay) }

internal spec fn Mill.theirs_bottled(self, assay: Assay) -> Int {
  @lots.values().sum(lot => assay.theirs(lot))
}

internal spec fn Mill.theirs_lost(self, kind: LossKind, assay: Assay) -> Int {
  @losses.sum(loss => if loss.kind == kind { assay.theirs(loss.portion) } else { 0 })
}

spec fn theirs_in(vessels: Map<Text, Contents>, vessel: Str, assay: Assay) -> Int {
  assay.theirs_if_any(vessels.get(vessel)?.portion)
}

spec fn theirs_in_all(vessels: Map<Text, Contents>, assay: Assay) -> Int {
  vessels.values().sum(contents => assay.theirs(contents.portion))
}

// What's theirs in each gram of a vessel, which is fully mixed.
spec fn level_in(vessels: Map<Text, Contents>, vessel: Str, assay: Assay) -> Int {
  if vessels.get(vessel) is some(contents) { assay.level(contents.portion.batch) } else { 0 }
}

spec fn theirs_drawn(
  vessels: Map<Text, Contents>,
  draws: Map<Text, PositiveWeight>,
  assay: Assay,
) -> Int {
  draws.entry_list().sum(entry => entry.value.units * level_in(vessels, entry.key, assay))
}

pub fn Mill.new() -> Mill { Mill {} }

// Returns what a vessel holds now. One that was never named is empty.
pub fn Mill.held_in(self, vessel: Str) -> Weight { @vessels.get(vessel)?.portion.weight else 0 }

// Returns what all of the vessels hold now.
pub fn Mill.held(self) -> Kg { @vessels.values().sum(contents => contents.portion.weight) }

pub fn Mill.bottled(self) -> Kg { @lots.values().sum(lot => lot.weight) }

pub fn Mill.lost(self, kind: LossKind) -> Kg {
  @losses.filter(loss => loss.kind == kind).sum(loss => loss.portion.weight)
}

// The totals that a caller sees add up.
pub proof fn totals_balance(mill: Mill) {
  claim mill.delivered
    == mill.held() + mill.bottled() + mill.lost(:pulp) + mill.lost(:sediment) + mill.lost(:spillage)
}

pub fn Mill.deliver(edit self, delivery: Delivery) fails Refusal {
  claim never panics
  claim if fails { identical(self, old self) }

  // A delivery is accepted exactly when its ticket is new, it won't be tipped into oil, and the
  // total can still be counted.
  claim succeeds
    == (not (old @deliveries).has(delivery.ticket)
      and (old @vessels).get(delivery.into)?.material != :oil
      and (old @delivered).units + delivery.weight.units <= Int.max_value())

  claim if fails refusal {
    match refusal {
      :ticket_taken(ticket) => ticket == delivery.ticket and @deliveries.has(ticket)
      :wrong_material(vessel, :oil, :fruit) =>
        vessel == delivery.into and material_in(@vessels, vessel) == :oil
      :too_heavy => @delivered.units + delivery.weight.units > Int.max_value()
      else => false
    }
  }

  // It's booked as fruit, and no other vessel changes between fruit and oil.
  claim if succeeds {
    every name: Text {
      material_in(@vessels, name)
        == if name == delivery.into { :fruit } else { material_in(old @vessels, name) }
    }
  }

  claim if succeeds { @delivered == old @delivered + delivery.weight }
  claim if succeeds {
    every name: Text {
      poured = if name == delivery.into { delivery.weight } else { 0 }
      @held_in(name) == (old self).held_in(name) + poured
    }
  }

  // The new delivery is in its vessel and nowhere else, and no other delivery moves.
  claim every lot: Text, ticket: Text { @lot_has(lot, ticket) == (old self).lot_has(lot, ticket) }
  claim if succeeds {
    every name: Text, ticket: Text {
      @vessel_has(name, ticket)
        == ((old self).vessel_has(name, ticket)
          or (name == delivery.into and ticket == delivery.ticket))
    }
  }

  // No lot that's already bottled is blamed on it.
  claim if succeeds {
    every lot: Text { not @lot_has(lot, delivery.ticket) }
  }

  // All of it is credited to its grower, under exactly the name that was given, and in its vessel.
  // Nobody's fruit changes anywhere else.
  claim every assay: Assay {
    if @fits(assay) { (old self).fits(assay) }
  }

  claim identical(@lots, old @lots), identical(@losses, old @losses)
  claim if succeeds {
    every assay: Assay, name: Text {
      if @fits(assay) {
        theirs = assay.theirs_delivered(delivery.grower, delivery.weight)
        poured = if name == delivery.into { theirs } else { 0 }
        @theirs_delivered(assay) == (old self).theirs_delivered(assay) + theirs
          and @theirs_in_vessel(name, assay) == (old self).theirs_in_vessel(name, assay) + poured
      }
    }
  }

  if @deliveries.has(delivery.ticket) { fail :ticket_taken(delivery.ticket) }
  @check_material(delivery.into, :fruit)
  @delivered = Kg(@delivered).checked_add(delivery.weight) else fail :too_heavy

  portion = @lineage.add_delivery(delivery.grower, delivery.weight)
  @deliveries[delivery.ticket] = portion
  pour(edit @vessels, edit @lineage, delivery.into, Contents { material: :fruit, portion })
}

pub fn Mill.apply(edit self, step: Step) fails Refusal {
  claim never panics
  claim if fails { identical(self, old self) }

  // A step is accepted exactly when it balances, overdraws nothing and makes sense.
  claim succeeds == (old self).allows(step)
  claim if fails refusal { @is_true_of(refusal, step) }

  // Each vessel goes down by what's drawn from it, and up by what's poured in.
  claim if succeeds {
    every name: Text {
      poured = if step.operation != :bottle and name == step.into { step.oil } else { 0 }
      @held_in(name) == (old self).held_in(name) - (step.draws.get(name) else 0) + poured
    }
  }

  // What's poured in is oil, and what's left behind is still what it was.
  claim if succeeds {
    every name, contents in @vessels {
      is_filled = step.operation != :bottle and name == step.into and step.oil > 0
      contents.material == if is_filled { :oil } else { material_in(old @vessels, name) }
    }
  }

  // Nothing is booked but the step's own loss and lot.
  claim @delivered == old @delivered
  claim if succeeds {
    every kind: LossKind {
      @lost(kind) == (old self).lost(kind) + if kind == step.operation.loss { step.loss } else { 0 }
    }
  }

  claim if succeeds {
    every lot: Text {
      is_filled = step.operation == :bottle and lot == step.into
      @lots.get(lot)?.weight == if is_filled { step.oil } else { (old @lots).get(lot)?.weight }
    }
  }

  // The oil carries every delivery that was in any vessel that it came from, and no other. A vessel
  // keeps what it had unless it's emptied, and a lot keeps it forever.
  claim if succeeds {
    every name: Text, ticket: Text {
      was_emptied = step.draws.get(name) == (old self).held_in(name)
      gained = step.operation != :bottle and name == step.into and (old self).carries(step, ticket)
      @vessel_has(name, ticket)
        == (gained or ((old self).vessel_has(name, ticket) and not was_emptied))
    }
  }

  claim if succeeds {
    every lot: Text, ticket: Text {
      gained = step.operation == :bottle and lot == step.into and (old self).carries(step, ticket)
      @lot_has(lot, ticket) == (gained or (old self).lot_has(lot, ticket))
    }
  }

  // A draw takes each grower's part of the vessel in proportion, and the oil and the loss each get
  // their part of all that was drawn in proportion.
  claim every assay: Assay {
    if @fits(assay) { (old self).fits(assay) }
  }

  claim identical(@deliveries, old @deliveries)
  claim if succeeds {
    every assay: Assay, name: Text {
      if @fits(assay) {
        drawn = (step.draws.get(name) else 0).units * level_in(old @vessels, name, assay)
        poured = @theirs_in_vessel(name, assay) - ((old self).theirs_in_vessel(name, assay) - drawn)
        oil = if step.operation != :bottle and name == step.into { step.oil } else { 0 }
        (old self).is_fair_part(poured, oil, step, assay)
      }
    }
  }

  claim if succeeds {
    every assay: Assay, lot: Text {
      if @fits(assay) {
        bottled = @theirs_in_lot(lot, assay) - (old self).theirs_in_lot(lot, assay)
        oil = if step.operation == :bottle and lot == step.into { step.oil } else { 0 }
        (old self).is_fair_part(bottled, oil, step, assay)
      }
    }
  }

  claim if succeeds {
    every assay: Assay, kind: LossKind {
      if @fits(assay) {
        borne = @theirs_lost(kind, assay) - (old self).theirs_lost(kind, assay)
        loss = if kind == step.operation.loss { step.loss } else { 0 }
        (old self).is_fair_part(borne, loss, step, assay)
      }
    }
  }

  @check(step)

  batch = draw_all(edit @vessels, edit @lineage, step.draws).batch
  prove every assay: Assay, weight: Kg {
    if @fits(assay) {
      (old self).is_fair_part(weight.units * assay.level(batch), weight, step, assay)
    }
  } by {
    prove if @fits(assay) {
      assay.level(batch) * (step.oil.units + step.loss.units)
        == theirs_drawn(old @vessels, step.draws, assay)
    }
  }

  // The loss and the oil are the same batch, so each grower has the same share of both. The loss
  // comes off before the oil meets whatever is already in its vessel.
  if step.loss > 0 {
    @losses.push(Loss { kind: step.operation.loss, portion: Portion { batch, weight: step.loss } })
  }

  prove every assay: Assay, kind: LossKind {
    loss = if kind == step.operation.loss { step.loss } else { 0 }
    @theirs_lost(kind, assay) - (old self).theirs_lost(kind, assay)
      == loss.units * assay.level(batch)
  }

  if step.oil == 0 { return }
  portion = Portion { batch, weight: step.oil }
  if step.operation is :bottle {
    @lots[step.into] = portion
  } else {
    pour(edit @vessels, edit @lineage, step.into, Contents { material: :oil, portion })
  }
}

// Whether `theirs` is the same fraction of `weight` as the grower has of all that the step draws.
spec fn Mill.is_fair_part(self, theirs: Int, weight: Kg, step: Step, assay: Assay) -> Bool {
  opaque
  theirs * (step.oil.units + step.loss.units)
    == weight.units * theirs_drawn(@vessels, step.draws, assay)
}

spec fn Mill.carries(self, step: Step, ticket: Str) -> Bool {
  step.oil > 0 and any name, _ in step.draws { @vessel_has(name, ticket) }
}

spec fn Mill.allows(self, step: Step) -> Bool {
  is_balanced = step.draws.values().sum() == step.oil + step.loss
  is_in_stock = every name, wanted in step.draws {
    @vessels.get(name) is some(contents)
      and contents.material == step.operation.input
      and wanted <= contents.portion.weight
  }

  has_a_place = if step.operation == :bottle {
    step.oil > 0 and not @lots.has(step.into)
  } else {
    @vessels.get(step.into)?.material != :fruit
  }

  step.draws.size > 0 and is_balanced and is_in_stock and has_a_place
}

// Whether a refusal names a real fault in the step, with the right vessel and weights.
spec fn Mill.is_true_of(self, refusal: Refusal, step: Step) -> Bool {
  match refusal {
    :nothing_drawn => step.draws.size == 0
    :overdrawn(vessel, held, wanted) =>
      held == @held_in(vessel) and step.draws.get(vessel) == wanted and wanted > held
    :wrong_material(vessel, held, wanted) => @vessels.get(vessel)?.material == held
      and held != wanted
      and (step.draws.has(vessel) or vessel == step.into)
    :unbalanced(drawn, oil, loss) => drawn == step.draws.values().sum()
      and oil == step.oil
      and loss == step.loss
      and drawn != oil + loss
    :lot_taken(lot) => lot == step.into and @lots.has(lot)
    :empty_lot(lot) => lot == step.into and step.oil == 0
    :ticket_taken(_) | :too_heavy => false
  }
}

// Every reason to refuse a step is here, so that none is found once the books have begun to change.
fn Mill.check(self, step: Step) fails Refusal {
  claim succeeds == @allows(step)
  claim if fails refusal { @is_true_of(refusal, step) }

  if step.draws.is_empty() { fail :nothing_drawn }
  for vessel, wanted in step.draws {
    @check_material(vessel, step.operation.input)
    held = @held_in(vessel)
    if wanted > held { fail :overdrawn(vessel, held, wanted) }
  }

  // What's drawn is at most what was delivered, so it fits. The sum of oil and loss might not.
  proof draws_fit_in_what_is_held(@vessels, step.draws)
  drawn = step.draws.values().sum()
  if drawn - step.oil != step.loss { fail :unbalanced(drawn, step.oil, step.loss) }

  if step.operation is :bottle {
    if @lots.has(step.into) { fail :lot_taken(step.into) }
    if step.oil == 0 { fail :empty_lot(step.into) }
  } else {
    @check_material(step.into, :oil)
  }
}

fn Mill.check_material(self, vessel: Str, wanted: Material) fails Refusal {
  if @vessels.get(vessel) is some(contents) and contents.material != wanted {
    fail :wrong_material(vessel, contents.material, wanted)
  }
}

spec fn are_in_stock(vessels: Map<Text, Contents>, draws: Map<Text, PositiveWeight>) -> Bool {
  every name, wanted in draws { wanted <= weight_in(vessels, name) }
}

spec fn only_drawn_from(vessels: Map<Text, Contents>, before: Map<Text, Contents>) -> Bool {
  every name, contents in vessels {
    before.get(name)?.portion.batch == contents.portion.batch
      and material_in(before, name) == contents.material
  }
}

// Returns the mixture of all that's drawn.
fn draw_all(
  edit vessels: Map<Text, Contents>,
  edit lineage: Lineage,
  draws: Map<Text, PositiveWeight>,
) -> Portion {
  proved require are_known(vessels, lineage)
  proved require draws.size > 0,
    are_in_stock(vessels, draws),
    total_held(vessels).units <= Int.max_value()
  claim never panics
  claim lineage.extends(old lineage), result.batch < lineage.size()
  claim only_drawn_from(vessels, old vessels)
  claim every source in 0..(old lineage).size() {
    lineage.contains(result.batch, source)
      == any name, _ in draws { holds(old vessels, old lineage, name, source) }
  }

  claim result.weight == draws.values().sum()
  claim total_held(vessels) == total_held(old vessels) - result.weight
  claim every name: Text {
    weight_in(vessels, name) == weight_in(old vessels, name) - (draws.get(name) else 0)
  }

  claim every assay: Assay {
    if lineage.fits(assay) {
      assay.theirs(result) == theirs_drawn(old vessels, draws, assay)
    }
  }

  claim every assay: Assay, name: Text {
    theirs_in(vessels, name, assay)
      == theirs_in(old vessels, name, assay)
        - (draws.get(name) else 0).units * level_in(old vessels, name, assay)
  }

  claim every assay: Assay {
    if lineage.fits(assay) {
      theirs_in_all(vessels, assay) == theirs_in_all(old vessels, assay) - assay.theirs(result)
    }
  }

  var drawn: Portion? = none
  for vessel, weight in draws {
    invariant lineage.extends(old lineage),
      if drawn is some(portion) { portion.batch < lineage.size() }
    invariant only_drawn_from(vessels, old vessels)
    invariant every source in 0..(old lineage).size() {
      (drawn is some(portion) and lineage.contains(portion.batch, source)) == any name, _ in draws {
        not _rest.has(name) and holds(old vessels, old lineage, name, source)
      }
    }

    invariant (drawn?.weight else 0)
      == draws.values().sum() - _rest.entry_list().sum(entry => entry.value)
    invariant total_held(vessels) == total_held(old vessels) - (drawn?.weight else 0)
    invariant every name: Text {
      weight_in(vessels, name)
        == weight_in(old vessels, name) - if _rest.has(name) { 0 } else { draws.get(name) else 0 }
    }

    invariant every assay: Assay {
      if lineage.fits(assay) {
        assay.theirs_if_any(drawn)
          == theirs_drawn(old vessels, draws, assay) - _rest.entry_list()
            .sum(entry => entry.value.units * level_in(old vessels, entry.key, assay))
      }
    }

    invariant every assay: Assay {
      if lineage.fits(assay) {
        theirs_in_all(vessels, assay)
          == theirs_in_all(old vessels, assay) - assay.theirs_if_any(drawn)
      }
    }

    drawn = lineage.mix(drawn, draw(edit vessels, vessel, weight))
  }

  drawn else panic("the step was checked")
}

fn draw(edit vessels: Map<Text, Contents>, vessel: Str, weight: PositiveWeight) -> Portion {
  Contents { material, portion } = vessels.get(vessel) else panic("the step was checked")
  if weight == portion.weight {
    _ = vessels.swap_remove(vessel)
  } else {
    left = Portion { ..portion, weight: portion.weight - weight }
    vessels[vessel] = Contents { material, portion: left }
  }

  Portion { ..portion, weight }
}

fn pour(edit vessels: Map<Text, Contents>, edit lineage: Lineage, vessel: Str, added: Contents) {
  claim every assay: Assay, name: Text {
    if lineage.fits(assay) {
      poured = if name == vessel { assay.theirs(added.portion) } else { 0 }
      theirs_in(vessels, name, assay) == theirs_in(old vessels, name, assay) + poured
    }
  }

  claim every assay: Assay {
    if lineage.fits(assay) {
      theirs_in_all(vessels, assay)
        == theirs_in_all(old vessels, assay) + assay.theirs(added.portion)
    }
  }

  portion = lineage.mix(vessels.get(vessel)?.portion, added.portion)
  vessels[vessel] = Contents { ..added, portion }
}

// Everything that has some of one delivery in it, with the whole weight of each.
pub data Trace {
  lots: List<Holding>,     // in the order that they were bottled
  vessels: List<Holding>,  // in the order of their names
}

pub data Holding { name: Text, weight: PositiveWeight }

// Returns none if no delivery has this ticket.
pub fn Mill.trace(self, ticket: Str) -> Trace? {
  claim never panics
  claim (result is none) == not @deliveries.has(ticket)
  claim if result is some(found) {
    every lot: Text { lists(found.lots, lot) == @lot_has(lot, ticket) }
  }

  claim if result is some(found) {
    every name: Text { lists(found.vessels, name) == @vessel_has(name, ticket) }
  }

  // Each is listed once, in order, with its whole weight.
  claim if result is some(found) {
    found.lots == @lots.entry_list()
      .filter(lot => @lot_has(lot.key, ticket))
      .map(lot => Holding { name: lot.key, weight: lot.value.weight })
  }

  claim if result is some(found) {
    is_in_name_order(found.vessels)
      and every vessel in found.vessels { vessel.weight == @held_in(vessel.name) }
  }

  reached = @lineage.reached_by((try @deliveries.get(ticket)).batch)
  Trace { lots: lots_among(@lots, reached), vessels: vessels_among(@vessels, reached) }
}

fn lots_among(lots: Map<Text, Portion>, reached: [Bool]) -> List<Holding> {
  claim every name: Text {
    lists(result, name) == (lots.get(name) is some(lot) and reached.get(lot.batch) == true)
  }

  claim result
    == lots.entry_list()
      .filter(lot => reached.get(lot.value.batch) == true)
      .map(lot => Holding { name: lot.key, weight: lot.value.weight })

  var found = List<Holding>()
  for name, lot in lots {
    if reached[lot.batch] { found.push(Holding { name, weight: lot.weight }) }
  }

  found
}

fn vessels_among(vessels: Map<Text, Contents>, reached: [Bool]) -> List<Holding> {
  claim every name: Text {
    lists(result, name)
      == (vessels.get(name) is some(contents) and reached.get(contents.portion.batch) == true)
  }

  claim is_in_name_order(result)
  claim every vessel in result { vessel.weight == weight_in(vessels, vessel.name) }

  var found = List<Holding>()
  names = vessels.keys().sorted()
  for at, name in names {
    invariant is_in_name_order(found)
    invariant every vessel in found { vessel.weight == weight_in(vessels, vessel.name) }
    invariant every vessel in found {
      every later in at..names.size { vessel.name < names[later] }
    }

    portion = vessels[name].portion
    if reached[portion.batch] { found.push(Holding { name, weight: portion.weight }) }
  }

  found
}

spec fn is_in_name_order(holdings: [Holding]) -> Bool {
  every at in 1..holdings.size { holdings[at - 1].name < holdings[at].name }
}

spec fn lists(holdings: [Holding], name: Str) -> Bool {
  any holding in holdings { holding.name == name }
}

// Returns none if no lot has this number.
pub fn Mill.shares_of_lot(self, lot: Str) -> Shares? {
  claim result?.weight == @lots.get(lot)?.weight
  claim every assay: Assay {
    if @fits(assay) and result is some(shares) { assay.matches(shares, @theirs_in_lot(lot, assay)) }
  }

  @lineage.shares([try @lots.get(lot)])
}

// Returns none if the vessel is empty.
pub fn Mill.shares_of_vessel(self, vessel: Str) -> Shares? {
  claim if result is some(shares) {
    shares.weight == @held_in(vessel) > 0
  } else {
    @held_in(vessel) == 0
  }

  claim every assay: Assay {
    if @fits(assay) and result is some(shares) {
      assay.matches(shares, @theirs_in_vessel(vessel, assay))
    }
  }

  @lineage.shares([try @vessels.get(vessel)?.portion])
}

// These four account for each grower's fruit, as `accounts_balance` says.
pub fn Mill.shares_delivered(self) -> Shares {
  claim result.weight == @delivered
  claim every assay: Assay {
    if @fits(assay) { assay.matches(result, @theirs_delivered(assay)) }
  }

  @lineage.shares(@deliveries.values())
}

pub fn Mill.shares_held(self) -> Shares {
  claim result.weight == @held()
  claim every assay: Assay {
    if @fits(assay) { assay.matches(result, @theirs_held(assay)) }
  }

  @lineage.shares(@vessels.values().map(contents => contents.portion))
}

pub fn Mill.shares_bottled(self) -> Shares {
  claim result.weight == @bottled()
  claim every assay: Assay {
    if @fits(assay) { assay.matches(result, @theirs_bottled(assay)) }
  }

  @lineage.shares(@lots.values())
}

pub fn Mill.shares_lost(self, kind: LossKind) -> Shares {
  claim result.weight == @lost(kind)
  claim every assay: Assay {
    if @fits(assay) { assay.matches(result, @theirs_lost(kind, assay)) }
  }

  portions = @losses.filter(loss => loss.kind == kind).map(loss => loss.portion)
  prove every assay: Assay {
    portions.sum(portion => assay.theirs(portion)) == @theirs_lost(kind, assay)
  }

  @lineage.shares(portions)
}

// No grower gains or loses a fraction of a gram: their part of what was delivered is exactly their
// part of what's held, plus their parts of what's bottled and of each kind of loss.
pub proof fn accounts_balance(mill: Mill, grower: Text) {
  require mill.shares_delivered() returns _, mill.shares_held() returns _
  require mill.shares_bottled() returns _, every kind: LossKind { mill.shares_lost(kind) returns _ }

  spec places = [
    mill.shares_held(),
    mill.shares_bottled(),
    mill.shares_lost(:pulp),
    mill.shares_lost(:sediment),
    mill.shares_lost(:spillage),
  ]
  spec accounted_for = exact.sum(places.map(place => place.exact_grams(grower)))
  claim mill.shares_delivered().exact_grams(grower).equals(accounted_for)

  assay = mill.assay_of(grower)
  amounts = [
    mill.theirs_held(assay),
    mill.theirs_bottled(assay),
    mill.theirs_lost(:pulp, assay),
    mill.theirs_lost(:sediment, assay),
    mill.theirs_lost(:spillage, assay),
  ]
  prove amounts.sum() == mill.theirs_delivered(assay)
  matching_shares_add_up(assay, mill.shares_delivered(), places, amounts)
}
