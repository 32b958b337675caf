import ./samples { entry, head_loss_read_as }

test "misses are counted by place, zone and instrument, without the false alarms" {
  evidence = Evidence.of([entry([:a1, :b2], [:b2]), entry([:a1, :c4], [:a1]), entry([], [:a1])])
  expect evidence.all_noticing() == Tally { lapses: 2, successes: 2 }
  expect evidence.noticing_at(:a1) == Tally { lapses: 1, successes: 1 }
  expect evidence.noticing_in(:corner) == Tally { lapses: 2, successes: 1 }
  expect evidence.noticing_of(:oxygen) == Tally { lapses: 0, successes: 1 }
  expect evidence.count(:false_alarm) == 1 and evidence.false_alarms_on(:chlorine) == 1
}

test "a misread scale isn't a miss, and a miss isn't a misread scale" {
  answers: List<Int?> = [4300, 4400, 4600, none]
  evidence = Evidence.of(answers.map(amount => head_loss_read_as(amount)) + [entry([:b1], [])])
  expect evidence.noticing_of(:head_loss) == Tally { lapses: 1, successes: 4 }
  expect evidence.reading_on(:twos) == Tally { lapses: 2, successes: 1 }
  expect evidence.reading_on(:fives).chances() == 0 and evidence.reading_of(:ph).chances() == 0
  expect evidence.miscounts_on(:twos) == 1 and evidence.unread_count() == 1
}

test "a miss is forgotten after 120 more panels" {
  var logbook = Logbook {}
  logbook.record(entry([:a1], []))
  for _ in 0..119 { logbook.record(entry([], [])) }
  expect Evidence.of(logbook.entries).count(:missed) == 1
  logbook.record(entry([], []))
  expect Evidence.of(logbook.entries).count(:missed) == 0
}
