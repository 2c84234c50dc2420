import ./samples

fn flags(numbers: Str) -> (Text, Text) {
  found = check(samples.rows(numbers))
  (spans.describe(found.gaps), spans.describe(found.duplicates))
}

test "an unbroken run has nothing to flag, in any order" {
  expect flags("11-20, 1-10, 21") == ("", "")
  expect check([]) == Numbering { gaps: [], duplicates: [] }
}

test "gaps are counted from carton 1" {
  expect flags("3-10, 12-20, 999999") == ("1-2, 11, 21-999998", "")
}

test "each duplicate is named once" {
  expect flags("1-10, 10-20") == ("", "10")
  expect flags("1-30, 5-8, 5-8, 7-9, 10, 20, 30-31") == ("", "5-10, 20, 30")
}
