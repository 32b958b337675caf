// Weighted draws, as if from a hat of numbered tickets. Each position in `shares` holds that many.
import random { Rng }

// Returns each position once. A winner's tickets all leave the hat before the next draw.
pub fn draw_order(edit rng: Rng, shares: [Size]) -> List<Int> {
  proved require every share in shares { share > 0 }
  claim is_order(result, shares.size)
  claim every turn in 0..shares.size {
    any draw(_, hat) returned winner {
      winner == result[turn] and is_left(hat, shares, result[..turn])
    }
  }

  claim draw.calls.size == shares.size

  var hat: List<Size> = copy shares, order = List<Int>()
  for _ in 0..shares.size {
    invariant is_left(hat, shares, order)
      and hat.count(share => share > 0) == shares.size - order.size

    winner = draw(edit rng, hat)
    hat[winner] = 0
    order.push(winner)
  }

  order
}

// It has each number below `size` once.
pub spec fn is_order(order: [Int], size: Int) -> Bool {
  order.size == size
    and (every n in 0..size { order.has(n) })
    and every i in 0..size { 0 <= order[i] < size and not order[..i].has(order[i]) }
}

pub proof fn has_a_turn(order: [Int], position: Int) {
  require is_order(order, order.size) and 0 <= position < order.size
  claim order.find(position) is some(turn) and order[turn] == position
}

spec fn is_left(hat: [Size], shares: [Size], drawn: [Int]) -> Bool {
  hat.size == shares.size and every i in 0..shares.size {
    hat[i] == if drawn.has(i) { 0 } else { shares[i] }
  }
}

// Takes one of all the tickets, each as likely as the next, and returns its holder.
fn draw(edit rng: Rng, shares: [Size]) -> Int {
  proved require shares.any(share => share > 0)
  claim 0 <= result < shares.size and shares[result] > 0
  claim Rng.below.calls.size == 1
  claim any Rng.below(_, tickets) returned ticket {
    tickets == shares.sum() and holds(shares, result, ticket)
  }

  ticket = rng.below(shares.sum())
  var handed_out = 0
  for position, share in shares {
    handed_out += share
    if ticket < handed_out { return position }
  }

  panic("every ticket has a holder")
}

spec fn holds(shares: [Size], position: Int, ticket: Int) -> Bool {
  0 <= position < shares.size
    and shares[..position].sum() <= ticket < shares[..position].sum() + shares[position]
}

// A position holds exactly its share of the tickets, and nobody else holds those. So that's its
// chance of winning a draw.
pub proof fn each_holds_its_own_share(shares: [Size], position: Int, other: Int) {
  require 0 <= position < shares.size and position < other
  claim range_list(0, shares.sum()).count(ticket => holds(shares, position, ticket))
    == shares[position]
  claim every ticket: Int {
    not (holds(shares, position, ticket) and holds(shares, other, ticket))
  }

  spec first = shares[..position].sum()
  count_between(shares.sum(), first, first + shares[position])
}

proof fn count_between(size: Int, from: Int, to: Int) {
  require size >= 0 and 0 <= from <= to
  claim range_list(0, size).count(n => from <= n < to) == min(size, to) - min(size, from)

  if size > 0 { count_between(size - 1, from, to) }
}
