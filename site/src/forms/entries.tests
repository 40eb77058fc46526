test "a weight may be typed plainly, or with its thousands grouped" (weight: Kg) {
  grouped = weight.with_commas()
  for typed in ["{weight}", " {weight} ", grouped, grouped.replace(",", " ")] {
    expect weight_of(typed, "it") == weight
  }
}

test "a length may be typed with two places, one or none" (length: Cm) {
  (whole, tenths, hundredths) = (length / 100, length / 10 % 10, length % 10)
  expect length_of(" {whole}.{tenths}{hundredths} ", "it") == length
  expect length_of("{whole}.{tenths}", "it") == length - hundredths
  expect length_of("{whole}", "it") == whole * 100
}

expect length_of(".5", "it") == 50 and length_of("5.", "it") == 500

test "other text is no weight" {
  for typed in [
    "", "22,5", "22.000", "22 t", "-1", "-0", "+1", "2e4", "2,2000", "0,500", "22  000", "22,",
    "1000001", "99999999999999999999",
  ] {
    expect weight_of(typed, "it") fails Mistake { .. }
  }
}

test "other text is no length" {
  for typed in [
    "", ".", "-", "24,6", "24.655", "24.600", "1.2.3", "2e1", "2 4", "24 m", "+1", "-1", "1-2",
    "200.01", "99999999999999999999",
  ] {
    expect length_of(typed, "it") fails Mistake { .. }
  }
}

// Every text of up to `size` of these keys.
fn typings(size: Int) -> List<Text> {
  if size == 0 { return [""] }
  keys: List<Text> = ["0", "7", ".", ",", " ", "-", "e"]
  [Text("")] + typings(size - 1).flat_map(start => keys.map(key => start + key))
}

test "whatever is accepted is read just as it's written" {
  for typed in typings(6) {
    if read_cm(typed) is some(length) { expect typed.trim().to_float() == F64(length) / 100.0 }
    if read_whole(typed) is some(number) {
      groups = typed.trim().replace(" ", ",").split(',').list().map(group => Text(group))
      expect groups.join("").to_int() == number and groups[1..].all(group => group.size == 3)
    }
  }
}
