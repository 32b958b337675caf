import ./samples { panel_with }

test "catches, misses and false alarms are counted apart" {
  marks = mark(panel_with([:a1, :b2, :c4]), Report { flags: [:a1, :a2, :a3, :a4] })
  expect Outcome.all.map(outcome => marks.count(outcome)) == [1, 2, 3, 6]
}

test "an answer is marked against the gauge that was asked about" {
  report = Report { flags: [:a1, :b1], answer: Answer { place: :b1, amount: 4600 } }
  check = mark(panel_with([:a1, :b1]), report).check
  expect check == Check { instrument: :head_loss, verdict: :right }
}

test "the question is about real trouble whenever some was flagged" {
  panel = panel_with([:a1, :b2])
  expect askable(panel, [:c1, :b2]) == [:b2]
  expect askable(panel, [:c1]) == [:c1]
  expect askable(panel, []).is_empty()
}
