// Each letter stands for a cell.
fn lap_of(walk: Str) -> Int? {
  var track = Track.new()
  for letter in walk.bytes { track.add(Cell { x: letter - 'a', y: 0 }) }

  track.current_loop()?.lap
}

test "a closed path has to be walked twice, to the last step" {
  expect lap_of(each("", "a", "abcd", "abcda", "abcdabcd")) is none
  expect lap_of("abcdabcda") == 4
  expect lap_of("xyzabcdabcdabcdab") == 4
}

test "coming back to the same cell by another way is no loop" { expect lap_of("abcdabxda") is none }

test "an ant that has left a loop is no longer on it" { expect lap_of("abcdabcdax") is none }

test "a figure of eight is one loop" { expect lap_of("abcadeabcadea") == 6 }
