import ./samples { entry, head_loss_read_as }

fn place_after(missed: Size, caught: Size) -> Place? {
  entries = List.filled(missed, entry([:c4], [])) + List.filled(caught, entry([:c4], [:c4]))
  weakest_place(Evidence.of(entries))?.subject
}

test "a weakness takes two lapses, in at least a quarter of the chances" {
  expect place_after(0, 0) is none and place_after(1, 0) is none and place_after(2, 7) is none
  expect place_after(2, 0) == :c4 and place_after(2, 6) == :c4
}

test "the higher rate is the weaker, and not the higher count" {
  entries =
    List.filled(2, entry([:a1, :c4], [])) + [entry([:a1], [])] + List.filled(3, entry([:a1], [:a1]))
  expect weakest_place(Evidence.of(entries))?.subject == :c4
}

test "misreadings blame the scale, and misses blame the dial" {
  misread = Evidence.of(List.filled(2, head_loss_read_as(4300)))
  expect weakest_scale(misread)?.subject == :twos and weakest_instrument(misread) is none

  missed = Evidence.of(List.filled(2, entry([:b1], [])))
  expect weakest_scale(missed) is none and weakest_instrument(missed)?.subject == :head_loss
}
