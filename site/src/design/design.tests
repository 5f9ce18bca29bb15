import ./samples

test "a design reads back from its file" {
  expect json.try_decode<Design>(json.encode(samples.example())) == samples.example()
}
