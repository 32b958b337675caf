import ./marking { Answer }
import ./samples { panel_with }

// The trouble is a head loss of 46.
fn marks_for(flags: List<Place>, amount: Int) -> Marks {
  mark(panel_with([:b1]), Report { flags, answer: Answer { place: :b1, amount } })
}

fn sharp() -> Marks { marks_for([:b1], 4600) }
fn all_clear() -> Marks { mark(panel_with([]), Report { flags: [] }) }

fn level_after(start: Level, panels: [Marks]) -> Level {
  var standing = Standing { level: start }
  for marks in panels { standing = standing.after(marks) }
  standing.level
}

test "every second sharp panel raises the level, as far as the top" {
  expect [1, 2, 3, 4].map(n => level_after(3, List.filled(n, sharp()))) == [3, 4, 4, 5]
  expect level_after(9, List.filled(6, sharp())) == 10
}

test "a panel with nothing wrong neither earns a step nor loses one" {
  expect level_after(3, [all_clear(), all_clear(), sharp()]) == 3
  expect level_after(3, [sharp(), all_clear(), sharp()]) == 4
}

test "a misread scale holds the level, but loses the half step" {
  expect level_after(3, [sharp(), marks_for([:b1], 4300), sharp()]) == 3
}

test "a miss or a false alarm lowers the level, as far as the bottom" {
  flags: List<Place> = each([], [:b1, :c2], Place.all)
  expect level_after(3, [sharp(), marks_for(flags, 4600), sharp()]) == 2
  expect level_after(1, [marks_for(flags, 4600)]) == 1
}

test "bands give way to marks at level 6, and bare dials double the glance" {
  (level, is_bare, glance_ms, guide) =
    each((5, false, 6000, Guide.band), (6, false, 5000, Guide.marks), (6, true, 10_000, Guide.bare))
  conditions = Conditions { level, is_bare }
  expect (conditions.glance_ms(), conditions.guide()) == (glance_ms, guide)
}
