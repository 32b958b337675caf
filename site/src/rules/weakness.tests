import ./logbook { Entry }
import ./samples { entry, head_loss_read_as, missed_of, plant_with_tags }

fn worst_place(entries: [Entry]) -> Place? {
  places_to_watch(Evidence.of(entries), :practice).last()?.subject
}

fn place_after(missed: Size, caught: Size) -> Place? {
  worst_place(missed_of(:c4, missed, missed + caught))
}

test "with nothing else tested, a weakness takes three lapses, in a third of the chances" {
  expect place_after(0, 0) is none and place_after(2, 0) is none and place_after(3, 7) is none
  expect place_after(3, 0) == :c4 and place_after(3, 6) == :c4
}

test "the higher rate is the weaker, and not the higher count" {
  entries = missed_of(:a1, 4, 6) + missed_of(:c4, 3, 3) + missed_of(:b2, 0, 20)
  expect worst_place(entries) == :c4
}

// To the nearest percent, both are 33 points or more apart.
test "the shares aren't rounded" {
  expect worst_place(missed_of(:c4, 4, 6) + missed_of(:a1, 33, 99)) == :c4
  expect worst_place(missed_of(:c4, 4, 6) + missed_of(:a1, 34, 101)) is none
}

test "guesses elsewhere don't make a place look worse than the rest" {
  entries = missed_of(:c4, 3, 4) + missed_of(:a1, 3, 4) + List.filled(20, entry([:b2], Place.all))
  expect worst_place(entries) is none
}

// Beside only the gauges in service, a1 would be a blind spot.
test "a tag doesn't change what counts as a blind spot" {
  evidence = Evidence.of(missed_of(:c4, 9, 9) + missed_of(:a1, 3, 6) + missed_of(:b2, 0, 6))
  expect places_to_watch(evidence, :plant(plant_with_tags([:c4]))).map(it => it.subject) == [:c4]
}

test "misreadings blame the scale, and misses blame the dial" {
  misread = Evidence.of(List.filled(3, head_loss_read_as(4300)))
  expect weakest_scale(misread)?.subject == :twos and weakest_instrument(misread) is none

  missed = Evidence.of(List.filled(3, entry([:b1], [])))
  expect weakest_scale(missed) is none and weakest_instrument(missed)?.subject.id == :head_loss
}
