test "windows skip gaps, and may hang over the ends" {
  values: List<Int?> = [5, none, none, 7, 3]
  expect least_indexes(values, -2, 2, 8) == [none, 0, 0, none, 3, 4, 4, none]
}

test "each window's answer is its earliest least value" (values: List<u8?>, first: i8, width: u8) {
  least = least_indexes(values, first, width, 40)
  expect least.size == 40
  for i, found in least {
    var expected: Size? = none, lowest = 256
    for index, value in values {
      if first + i <= index < first + i + width and value is some(number) and number < lowest {
        expected = index
        lowest = number
      }
    }

    expect found == expected
  }
}
