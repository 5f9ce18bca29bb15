fn next_after(prefix: Prefix, exported: Run) -> Text? {
  Run { prefix, first: 1, count: 2 }.next(serials_of([exported]))?.serial(0)
}

test "the next run goes past the serials that print alike, and no others" {
  expect next_after("A1", Run { prefix: "A", first: 10_001, count: 3 }) == "A10004"
  expect next_after("A", Run { prefix: "A1", first: 1, count: 3 }) == "A10004"
  expect next_after("A1", Run { prefix: "A", first: 19_998, count: 9 }) == "A110000"

  // No number prints as 00007 or as 007, and a dash isn't a sign.
  expect next_after("A", Run { prefix: "A0", first: 7, count: 1 }) == "A0003"
  expect next_after("A0", Run { prefix: "A", first: 7, count: 1 }) == "A00003"
  expect next_after("A", Run { prefix: "A-", first: 7, count: 1 }) == "A0003"
}

test "there's no next run once an export has reached the highest first number" {
  expect next_after("A", Run { prefix: "A", first: 99_999_998, count: 1 }) == "A99999999"
  expect next_after("A", Run { prefix: "A", first: 99_999_998, count: 2 }) is none

  // With no prefix, the second of these is a number that's too large for an Int.
  expect next_after("", Run { prefix: "9999999999", first: 99_999_999, count: 2 }) is none
}
