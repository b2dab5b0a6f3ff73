// The books of an olive mill. Record each delivery and each step, in the order that they happened.
import ./weight { Kg, PositiveWeight, Weight }

pub type Material = fruit | oil
pub type LossKind = pulp | sediment | spillage

// What each operation draws, and what its loss is booked as. All of them yield oil.
pub table Operation | input: Material | loss: LossKind {
  press             | :fruit          | :pulp
  blend             | :oil            | :spillage
  rack              | :oil            | :sediment
  bottle            | :oil            | :spillage
}

// Weighed fruit, which is tipped into the vessel `into`. No two deliveries have the same ticket.
pub data Delivery { ticket: Text, grower: Text, weight: PositiveWeight, into: Text }

// Draws from some vessels, loses a part of that, and puts the rest in `into`. That's a new lot if
// the operation is bottling, and otherwise a vessel.
pub data Step {
  operation: Operation,
  draws: Map<Text, PositiveWeight>,
  into: Text,
  oil: Weight,
  loss: Weight = 0,
}

pub type Refusal =
  | ticket_taken(ticket: Text)
  | lot_taken(lot: Text)
  | empty_lot(lot: Text)
  | nothing_drawn
  | overdrawn(vessel: Text, held: Weight, wanted: Weight)
  | wrong_material(vessel: Text, held: Material, wanted: Material)
  | unbalanced(drawn: Weight, oil: Weight, loss: Weight)
  | too_heavy

Refusal is Shown {
  fn text(self) -> Text {
    match self {
      :ticket_taken(ticket) => "there's already a delivery with ticket {ticket}"
      :lot_taken(lot) => "lot {lot} is already bottled"
      :empty_lot(lot) => "lot {lot} would have no oil in it"
      :nothing_drawn => "the step draws from no vessel"
      :overdrawn(vessel, held, wanted) =>
        "can't draw {wanted} kg from {vessel}, which holds {held} kg"
      :wrong_material(vessel, held, wanted) => "{vessel} holds {held.name}, not {wanted.name}"
      :unbalanced(drawn, oil, loss) =>
        "{drawn} kg was drawn, which isn't {oil} kg of oil plus {loss} kg lost"
      :too_heavy => "the deliveries would add up to more than the books can count"
    }
  }
}

type Contents { material: Material, weight: PositiveWeight }
type Loss { kind: LossKind, weight: PositiveWeight }

pub type Mill {
  pub readonly delivered: Weight = 0,
  deliveries: Map<Text, Delivery> = Map(),
  vessels: Map<Text, Contents> = Map(),  // An empty vessel has no entry.
  lots: Map<Text, PositiveWeight> = Map(),
  losses: List<Loss> = [],
}
  // All that was delivered is in a vessel, in a lot or recorded as lost.
  claim @delivered == @deliveries.values().sum(delivery => delivery.weight)
  claim @delivered == total_held(@vessels) + @lots.values().sum() + @losses.sum(loss => loss.weight)

spec fn total_held(vessels: Map<Text, Contents>) -> Kg {
  vessels.values().sum(contents => contents.weight)
}

pub fn Mill.new() -> Mill { Mill {} }

// Returns what a vessel holds now. One that was never named is empty.
pub fn Mill.held_in(self, vessel: Str) -> Weight { @vessels.get(vessel)?.weight else 0 }

// Returns what all of the vessels hold now.
pub fn Mill.held(self) -> Kg { @vessels.values().sum(contents => contents.weight) }

pub fn Mill.bottled(self) -> Kg { @lots.values().sum() }

pub fn Mill.lost(self, kind: LossKind) -> Kg {
  @losses.filter(loss => loss.kind == kind).sum(loss => loss.weight)
}

pub fn Mill.deliver(edit self, delivery: Delivery) fails Refusal {
  claim if fails { identical(self, old self) }

  if @deliveries.has(delivery.ticket) { fail :ticket_taken(delivery.ticket) }
  @check_material(delivery.into, :fruit)
  @delivered = Kg(@delivered).checked_add(delivery.weight) else fail :too_heavy

  @deliveries[delivery.ticket] = delivery
  pour(edit @vessels, delivery.into, :fruit, delivery.weight)
}

pub fn Mill.apply(edit self, step: Step) fails Refusal {
  claim if fails { identical(self, old self) }

  @check(step)

  for vessel, weight in step.draws { draw(edit @vessels, vessel, weight) }
  if step.loss > 0 {
    @losses.push(Loss { kind: step.operation.loss, weight: step.loss })
  }

  if step.operation is :bottle {
    @lots[step.into] = step.oil
  } else if step.oil > 0 {
    pour(edit @vessels, step.into, :oil, step.oil)
  }
}

// Every reason to refuse a step is here, so that none is found once the books have begun to change.
fn Mill.check(self, step: Step) fails Refusal {
  if step.draws.is_empty() { fail :nothing_drawn }
  for vessel, wanted in step.draws {
    @check_material(vessel, step.operation.input)
    held = @held_in(vessel)
    if wanted > held { fail :overdrawn(vessel, held, wanted) }
  }

  // What's drawn is at most what was delivered, so it fits. The sum of oil and loss might not.
  drawn = step.draws.values().sum()
  if drawn - step.oil != step.loss { fail :unbalanced(drawn, step.oil, step.loss) }

  if step.operation is :bottle {
    if @lots.has(step.into) { fail :lot_taken(step.into) }
    if step.oil == 0 { fail :empty_lot(step.into) }
  } else {
    @check_material(step.into, :oil)
  }
}

fn Mill.check_material(self, vessel: Str, wanted: Material) fails Refusal {
  if @vessels.get(vessel) is some(contents) and contents.material != wanted {
    fail :wrong_material(vessel, contents.material, wanted)
  }
}

fn draw(edit vessels: Map<Text, Contents>, vessel: Str, weight: PositiveWeight) {
  contents = vessels.get(vessel) else panic("the step was checked")
  if weight == contents.weight {
    _ = vessels.swap_remove(vessel)
  } else {
    vessels[vessel] = Contents { ..contents, weight: contents.weight - weight }
  }
}

fn pour(
  edit vessels: Map<Text, Contents>,
  vessel: Str,
  material: Material,
  weight: PositiveWeight,
) {
  held = vessels.get(vessel)?.weight else 0
  vessels[vessel] = Contents { material, weight: held + weight }
}
