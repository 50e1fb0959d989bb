// The middle value, or the higher of the middle two.
pub fn median(take values: List<Int>) -> Int? {
  values.sort()
  values.get(values.size / 2)
}

expect median([]) is none
expect median([9, 1, 2]) == 2
expect median([9, 1, 2, 3]) == 3
