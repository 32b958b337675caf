import ./samples { entry }

test "a round is over after eight panels, of which one to three have nothing wrong" (seed: Int) {
  var rng = random.new(seed)
  var round = Round(edit rng), troubles = List<Int>()
  while round.next_trouble() is some(trouble) {
    troubles.push(trouble)
    round.record(entry([], []))
  }

  expect round.is_over() and troubles.size == 8
  expect 1 <= troubles.count(trouble => trouble == 0) <= 3
}

test "a panel with nothing wrong can come at any point in the round" {
  var rng = random.new(1), positions = Set<Int>()
  for _ in 0..100 {
    for position, trouble in Round(edit rng).plan {
      if trouble == 0 { positions.add(position) }
    }
  }

  expect positions.size == 8
}
