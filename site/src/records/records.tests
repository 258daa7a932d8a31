import ./pasting { with_trips }

test "trips beyond the readings, and mixed clocks, each get a caution" {
  expect with_trips(["A,@11:00Z,@11:30Z,@12:10Z"]).cautions() == [
    "1 trip runs outside the readings, where no miles can be counted.",
    "Only some times have a zone. The rest are taken to be in the first zone given.",
  ]
}
