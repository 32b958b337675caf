test "each order of three comes up as often as its tickets say" {
  // With 1, 2 and 3 tickets, the order 2, 0, 1 has a chance of 3/6 and then 1/3, or 10 in 60.
  (order, in_sixty): (List<Int>, Int) = each(
    ([0, 1, 2], 4),
    ([0, 2, 1], 6),
    ([1, 0, 2], 5),
    ([1, 2, 0], 15),
    ([2, 0, 1], 10),
    ([2, 1, 0], 20),
  )
  var rng = random.new(1), seen = 0
  for _ in 0..60_000 {
    if draw_order(edit rng, [1, 2, 3]) == order { seen += 1 }
  }

  expect (seen - in_sixty * 1000).abs() < 400
}
