test "a rhythm is only a repeat if it has the same length, and starts whole strides away" {
  first = Rhythm { start: 30, length: 100 }
  (start, length, is_repeat) =
    each((30, 100, true), (230, 100, true), (-70, 100, true), (31, 100, false), (30, 50, false))
  second = Rhythm { start, length }
  expect without_repeats([first, second]) == [first, second][..if is_repeat { 1 } else { 2 }]
}
