// Keeps an olive mill's books. Start from `Mill.new`, or from `replay` if you have an event file.
// Neither does any input or output.
pub module

import ./src/events
import ./src/mill
import ./src/names
import ./src/shares
import ./src/weight

pub type Kg = weight.Kg
pub type Weight = weight.Weight
pub type PositiveWeight = weight.PositiveWeight

pub type Mill = mill.Mill
pub type Delivery = mill.Delivery
pub type Step = mill.Step
pub type Operation = mill.Operation
pub type Material = mill.Material
pub type LossKind = mill.LossKind
pub type Refusal = mill.Refusal

pub type Trace = mill.Trace
pub type Holding = mill.Holding
pub type Shares = shares.Shares
pub type Fraction = shares.Fraction
pub type Percent = shares.Percent

pub type BadLine = events.BadLine
pub type Mistake = events.Mistake

// Returns the books after all of an event file's events, or fails at its first bad line.
pub fn replay(file: [u8]) -> Mill fails BadLine {
  claim if succeeds {
    any events.replay(replayed) returned books { replayed == file and identical(result, books) }
  }

  events.replay(file)
}

// Returns a name for people to read. One that could pass for another, such as "T1 ", is quoted.
pub fn show_name(name: Str) -> Text { names.show_name(name) }
