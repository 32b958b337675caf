// A round of eight panels, with the amount of trouble on each planned at the start.
import random { Rng }
import ./logbook { Entry }
import ./panel { TroubleCount }

pub const panels_in_round = 8

pub type Round { pub readonly plan: List<TroubleCount>, pub readonly played: List<Entry> }
  claim @played.size <= @plan.size == panels_in_round
  // Some panels have nothing wrong, but most have something.
  claim 1 <= @plan.count(trouble => trouble == 0) <= 3

pub fn Round.new(edit rng: Rng) -> Round {
  claim result.played.is_empty()

  // Two of the panels are left to chance, so that rounds differ in how much trouble they have.
  var plan: List<TroubleCount> = [0, 1, 1, 1, 1, 2, rng.below(2), rng.below(4)]
  rng.shuffle(edit plan)
  Round { plan, played: [] }
}

// This is none once the round is over.
pub fn Round.next_trouble(self) -> TroubleCount? { @plan.get(@played.size) }

pub fn Round.is_over(self) -> Bool { @played.size == panels_in_round }

pub fn Round.record(edit self, entry: Entry) {
  require not @is_over()
  claim @played == old @played + [entry] and @plan == old @plan

  @played.push(entry)
}
