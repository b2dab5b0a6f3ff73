// Compares the mill with a plain model of the spec, which has no graph. The model keeps the exact
// grams of every delivery in every place, and moves them as each event happens.
import big { Nat }
import shlex
import unicode
import ./mill { Delivery, LossKind, Mill, Operation, Step }
import ./shares { Shares }
import ./weight { Kg, PositiveWeight }

data Ratio { top: Nat, bottom: Nat }

fn ratio(top: Int, bottom: Int = 1) -> Ratio {
  reduced(Nat.from_u64(u64(top)), Nat.from_u64(u64(bottom)))
}

fn reduced(top: Nat, bottom: Nat) -> Ratio {
  common = top.gcd(bottom)
  Ratio { top: quotient(top, common), bottom: quotient(bottom, common) }
}

fn quotient(a: Nat, b: Nat) -> Nat { a.div_rem(b)?.quotient else panic("b isn't zero") }

fn Ratio.times(self, other: Ratio) -> Ratio {
  reduced(@top.mul(other.top), @bottom.mul(other.bottom))
}

fn Ratio.plus(self, other: Ratio) -> Ratio {
  reduced(@top.mul(other.bottom).add(other.top.mul(@bottom)), @bottom.mul(other.bottom))
}

fn Ratio.exceeds(self, other: Ratio) -> Bool {
  @top.mul(other.bottom).compare(other.top.mul(@bottom)) > 0
}

// Some fruit or oil, with the grams that came from each ticket.
data Stuff { grams: Int = 0, by_ticket: Map<Text, Ratio> = Map() }

fn Stuff.part(self, grams: Int) -> Stuff {
  var part = Stuff { grams }
  if grams == 0 { return part }
  for ticket, amount in @by_ticket { part.by_ticket[ticket] = amount.times(ratio(grams, @grams)) }
  part
}

fn Stuff.add(edit self, more: Stuff) {
  @grams += more.grams
  for ticket, amount in more.by_ticket {
    @by_ticket[ticket] = amount.plus(@by_ticket.get(ticket) else ratio(0))
  }
}

fn together(places: Map<Text, Stuff>) -> Stuff {
  var all = Stuff {}
  for _, stuff in places { all.add(stuff) }
  all
}

pub data Model {
  grower_of: Map<Text, Text> = Map(),
  delivered: Stuff = Stuff {},
  vessels: Map<Text, Stuff> = Map(),
  lots: Map<Text, Stuff> = Map(),
  losses: Map<Text, Stuff> = Map(),
}

fn Model.held_in(self, vessel: Str) -> Int { @vessels.get(vessel)?.grams else 0 }

fn Model.deliver(edit self, delivery: Delivery) {
  grams = delivery.weight.units
  fruit = Stuff { grams, by_ticket: Map.of_pairs([(delivery.ticket, ratio(grams))]) }
  @grower_of[delivery.ticket] = delivery.grower
  @delivered.add(fruit)
  @vessels.get_or_insert(delivery.into, Stuff {}).add(fruit)
}

table loss_name(operation: Operation) -> Str {
  :press            => "pulp"
  :rack             => "sediment"
  :blend or :bottle => "spillage"
}

// Returns false if the step is refused.
fn Model.apply(edit self, step: Step) -> Bool {
  if step.draws.any((vessel, weight) => weight.units > @held_in(vessel)) { return false }
  if step.draws.values().sum() != step.oil + step.loss { return false }
  if step.operation == :bottle and step.oil == 0 { return false }

  var drawn = Stuff {}
  for vessel, weight in step.draws {
    drawn.add(@vessels[vessel].part(weight.units))
    @vessels[vessel] = @vessels[vessel].part(@held_in(vessel) - weight.units)
  }

  @losses.get_or_insert(loss_name(step.operation), Stuff {}).add(drawn.part(step.loss.units))
  edit places = if step.operation == :bottle { @lots } else { @vessels }
  places.get_or_insert(step.into, Stuff {}).add(drawn.part(step.oil.units))
  true
}

fn Model.fractions(self, stuff: Stuff) -> Map<Text, Ratio> {
  var fractions = Map<Text, Ratio>()
  for ticket, grams in stuff.by_ticket {
    grower = @grower_of[ticket]
    fractions[grower] = grams.times(ratio(1, stuff.grams)).plus(fractions.get(grower) else ratio(0))
  }

  fractions
}

fn Model.expect_shares(self, actual: Shares?, stuff: Stuff) {
  fractions = @fractions(stuff)
  expect (actual?.weight.units else 0) == stuff.grams
  found = actual else return
  expect found.growers() == fractions.keys().sorted()
  for grower, share in fractions {
    expect "{found.fraction(grower)}" == "{share.top}/{share.bottom}"
  }
}

fn Model.expect_same_as(self, books: Mill) {
  for name, stuff in @lots { @expect_shares(books.shares_of_lot(name), stuff) }
  for name, stuff in @vessels { @expect_shares(books.shares_of_vessel(name), stuff) }
  @expect_shares(books.shares_delivered(), @delivered)
  @expect_shares(books.shares_held(), together(@vessels))
  @expect_shares(books.shares_bottled(), together(@lots))
  for kind in LossKind.all {
    @expect_shares(books.shares_lost(kind), @losses.get(kind.name) else Stuff {})
  }

  for ticket, _ in @grower_of {
    found = books.trace(ticket) else panic("it was delivered")
    expect found.lots.map(lot => (lot.name, lot.weight.units)) == places_with(@lots, ticket)
    expect found.vessels.map(vessel => (vessel.name, vessel.weight.units))
      == places_with(@vessels, ticket).sorted()
  }
}

fn places_with(places: Map<Text, Stuff>, ticket: Str) -> List<(Text, Int)> {
  places.filter_map((name, stuff) => if stuff.by_ticket.has(ticket) {
    (name, stuff.grams)
  } else {
    none
  })
}

// Rounds everyone down, and adds a unit for the few who lost the most by that.
fn rounded(fractions: Map<Text, Ratio>, total: Int) -> Map<Text, Int> {
  var units = Map<Text, Int>(), lost = Map<Text, Ratio>()
  for grower, share in fractions {
    exact = share.times(ratio(total))
    division = exact.top.div_rem(exact.bottom) else panic("the bottom isn't zero")
    units[grower] = Int(division.quotient.to_u64() else panic("it's at most the total"))
    lost[grower] = reduced(division.remainder, exact.bottom)
  }

  spare = total - units.values().sum()
  for grower, mine in lost {
    ahead =
      lost.count((other, theirs) => { theirs.exceeds(mine) or (theirs == mine and other < grower) })
    if ahead < spare { units[grower] += 1 }
  }

  units
}

fn kg(grams: Int) -> Text { "{grams / 1000}.{(grams % 1000).zero_pad(3)}" }

// How a name that's made from `spellings` is printed.
fn label(name: Str) -> Text {
  if name.contains("\u{301}") { return "$'{name.replace("\u{301}", `\u0301`)}'" }
  if name.starts_with(" ") or name.ends_with(" ") { "'{name}'" } else { name }
}

fn Model.weight_cell(self, stuff: Stuff, grower: Str) -> Text {
  grams = rounded(@fractions(stuff), stuff.grams).get(grower) else return "0.000"
  if grams == 0 { "<0.001" } else { kg(grams) }
}

// The columns of `accounts`, which are the rows of `check`.
fn Model.headed_totals(self) -> List<(Text, Stuff)> {
  var totals: List<(Text, Stuff)> = [
    ("delivered", @delivered),
    ("in vessels", together(@vessels)),
    ("bottled", together(@lots)),
  ]
  for kind in ["pulp", "sediment", "spillage"] {
    totals.push((kind, @losses.get(kind) else Stuff {}))
  }

  totals
}

fn Model.printed_check(self) -> Text {
  rows: List<List<Text>> =
    @headed_totals().map(((heading, stuff)) => [heading, "{kg(stuff.grams)} kg"])
  unicode.format_table(rows, [:left, :right])
}

fn Model.printed_accounts(self) -> Text {
  totals = @headed_totals()
  var rows: List<List<Text>> = [[Text("kg")] + totals.map(total => total.0)]
  for grower in Set.of(@grower_of.values()).keys().sorted() {
    rows.push([label(grower)] + totals.map(total => @weight_cell(total.1, grower)))
  }

  rows.push([Text("total")] + totals.map(total => kg(total.1.grams)))
  unicode.format_table(rows, [:left, :right, :right, :right, :right, :right, :right])
}

fn Model.printed_shares(self, lot: Stuff) -> Text {
  percents = rounded(@fractions(lot), 10_000)
  var rows = List<List<Text>>()
  for grower in percents.keys().sorted() {
    units = percents[grower]
    percent: Text = if units == 0 { "<0.01" } else { "{units / 100}.{(units % 100).zero_pad(2)}" }
    rows.push([label(grower), "{@weight_cell(lot, grower)} kg", "{percent}%"])
  }

  rows.push(["total", "{kg(lot.grams)} kg", "100.00%"])
  unicode.format_table(rows, [:left, :right, :right])
}

fn Model.printed_fractions(self, lot: Stuff) -> Text {
  shares = @fractions(lot)
  rows: List<List<Text>> =
    shares.keys().sorted().map(name => [label(name), "{shares[name].top}/{shares[name].bottom}"])
  unicode.format_table(rows, [:left, :left])
}

fn printed_places(kind: Str, places: [(Text, Int)]) -> Text {
  if places.is_empty() { return "no {kind} has any of it\n" }
  rows: List<List<Text>> = places.map(((name, grams)) => ["{kind} {label(name)}", "{kg(grams)} kg"])
  unicode.format_table(rows, [:left, :right])
}

// Returns every command that can be asked of these events, and what it should print.
pub fn Model.answers(self, file: Str) -> List<(Text, Text)> {
  var answers: List<(Text, Text)> = [
    ("check {file}", @printed_check()),
    ("accounts {file}", @printed_accounts()),
  ]
  for name, lot in @lots {
    answers.push(("shares {file} {shlex.quote(name)}", @printed_shares(lot)))
    answers.push(("shares {file} {shlex.quote(name)} --exact", @printed_fractions(lot)))
  }

  for ticket, _ in @grower_of {
    lots = printed_places("lot", places_with(@lots, ticket))
    vessels = printed_places("vessel", places_with(@vessels, ticket).sorted())
    answers.push(("trace {file} {shlex.quote(ticket)}", lots + vessels))
  }

  answers
}

// Names that look alike, so that any tidying of a name would run two of them together.
const spellings: List<Text> = ["Inés", "inés", "Inés ", " Inés", "Ine\u{301}s", "Ines"]

// Amounts go by what a vessel holds, so that most steps are accepted and tanks are often emptied.
type Name = Int where 0 <= it <= 5
type Sevenths = Int where 0 <= it <= 7
pub type Amount = everything | sevenths(Sevenths) | one_gram | one_gram_too_many
type Draws = List<(Name, Amount)> where 1 <= it.size <= 8

// From a gram to far more than any mill weighs, while a season's total can still be counted.
type Grams = Int where 1 <= it <= 1_000_000_000_000_000

pub type Action =
  | deliver(grower: Name, Grams, into: Name)
  | step(Operation, Draws, into: Name, loss: Sevenths)
  | unbalanced(Operation, Draws)

// Returns a different name for each number. Neighbors differ only in their spelling.
fn name_of(number: Int, kind: Str) -> Text {
  spellings[number % spellings.size].replace("n", "n {kind} {number / spellings.size} ")
}

fn Model.plan(self, operation: Operation, choices: Draws, into: Text, lost: Sevenths) -> Step {
  var draws = Map<Text, PositiveWeight>()
  for (number, amount) in choices {
    vessel = name_of(number, if operation == :press { "bin" } else { "tank" })
    held = @held_in(vessel)
    grams = match amount {
      :everything => held
      :sevenths(count) => held * count / 7
      :one_gram => 1
      :one_gram_too_many => held + 1
    }

    draws[vessel] = Kg.units(max(grams, 1))
  }

  drawn = draws.values().sum()
  loss = Kg.units(drawn.units * lost / 7)
  Step { operation, draws, into, oil: drawn - loss, loss }
}

// The real books and the model, after the same events.
pub data Season {
  books: Mill = Mill.new(),
  model: Model = Model {},
  file: Text = "",  // the events that were accepted
  refusals: Int = 0,
}

fn Season.deliver(edit self, grower: Str, grams: Int, into: Str) {
  ticket = name_of(@model.grower_of.size, "ticket")
  delivery = Delivery { ticket, grower, weight: Kg.units(grams), into }
  @books.deliver(delivery)
  @model.deliver(delivery)
  words = shlex.join(["deliver", kg(grams), "from", grower, "into", into, "ticket", ticket])
  @file.add("{words}\n")
}

fn Season.apply(edit self, step: Step) {
  if @model.apply(step) {
    @books.apply(step)
    @file.add(line_for(step))
  } else {
    expect @books.apply(step) fails _
    @refusals += 1
  }
}

fn line_for(step: Step) -> Text {
  draws = step.draws.map((vessel, weight) => "{kg(weight.units)} from {shlex.quote(vessel)}")
  output = "oil {kg(step.oil.units)} {loss_name(step.operation)} {kg(step.loss.units)}"
  "{step.operation.name} {draws.join(" and ")} into {shlex.quote(step.into)} {output}\n"
}

fn Season.act(edit self, action: Action) {
  match action {
    :deliver(grower, grams, into) => @deliver(spellings[grower], grams, name_of(into, "bin"))
    :step(operation, draws, into, loss) => {
      place = if operation == :bottle {
        name_of(@model.lots.size, "lot")
      } else {
        name_of(into, "tank")
      }

      @apply(@model.plan(operation, draws, place, loss))
    }
    :unbalanced(operation, draws) =>
      @apply(Step { ..@model.plan(operation, draws, "spare", 0), loss: 0.001 })
  }
}

// The mill starts with a different grower's fruit or oil in each vessel, or few steps would get
// past the first check.
pub fn season_of(actions: [Action]) -> Season {
  var season = Season {}
  for name in 0..spellings.size {
    season.act(:deliver(name, 100_003 * 10.pow(name), name))
    season.act(:step(:press, [(name, :sevenths(3))], name, 5))
  }

  for action in actions { season.act(action) }
  season
}

fn Season.expect_agreement(self) { @model.expect_same_as(@books) }

test "the mill agrees with the model" (actions: List<Action>) {
  set_time_limit(120s)
  season_of(actions).expect_agreement()
}

test "the mill agrees with the model through a long season, in which no tank is emptied" {
  var actions = List<Action>()
  for day in 0..30 {
    (today, tomorrow) = (day % 3, (day + 1) % 3)
    actions.push(:deliver(day * day % 7 % 3, 10_007 + 911 * day, 0))
    actions.push(:step(:press, [(0, :sevenths(6))], today, 5))
    actions.push(:step(:rack, [(today, :sevenths(3))], tomorrow, 1))
    actions.push(:step(:blend, [(today, :sevenths(1)), (tomorrow, :sevenths(2))], today, 1))
    actions.push(:step(:bottle, [(tomorrow, :sevenths(2))], 0, day % 2))
  }

  season = season_of(actions)
  expect season.refusals == 0
  season.expect_agreement()
}

test "the mill agrees with the model when a step draws tonnes from each of many vessels" {
  operation = each(Operation.all)
  count = each(4, 40)
  var season = Season {}, draws = Map<Text, PositiveWeight>()
  for at in 0..count {
    season.deliver("G{at}", 200_000_000 + 7_919 * at, "bin {at}")
    fruit = Map<Text, PositiveWeight>.of_pairs([("bin {at}", 150_000)])
    season.apply(Step {
      operation: :press,
      draws: fruit,
      into: "tank {at}",
      oil: 30_000,
      loss: 120_000,
    })

    draws[if operation == :press { "bin {at}" } else { "tank {at}" }] = Kg(25_000 + at)
  }

  oil = draws.values().sum() - 1_234.567
  season.apply(Step { operation, draws, into: "tank 1", oil, loss: 1_234.567 })
  expect season.refusals == 0
  season.expect_agreement()
}
