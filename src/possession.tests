fn sections(first: u8, last: u8) -> Run { Run { first, last } }

fn three_to_seven() -> Possession { Possession.new(sections(3, 7)) }

test "a run is granted whole or not at all" {
  var possession = three_to_seven()
  expect possession.reserve(0, sections(5, 5))
  expect not possession.reserve(1, sections(3, 6))
  expect possession.holders == [none, none, 0, none, none]

  possession.release(0, 5)
  expect possession.reserve(1, sections(3, 6))
  expect possession.holders == [1, 1, 1, 1, none]
}

test "a run that crosses a limit is refused" {
  var possession = three_to_seven()
  expect not possession.reserve(0, each(sections(2, 4), sections(7, 8), sections(9, 9)))
  expect possession.reserve(0, sections(3, 7))
}
