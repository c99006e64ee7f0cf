import ./builders { sections }

// Movers 0 and 1 are trains, and 2 is a crew.
fn three_to_seven() -> Possession { Possession.new(sections(3, 7), [false, false, true]) }

test "a run is granted whole or not at all" {
  var possession = three_to_seven()
  expect possession.reserve(0, sections(5, 5))
  expect not possession.reserve(1, sections(3, 6))
  expect possession.holders == [none, none, 0, none, none]

  possession.release(0, 5)
  expect possession.reserve(1, sections(3, 6))
  expect possession.holders == [1, 1, 1, 1, none]
}

test "a run that crosses a limit is refused" {
  var possession = three_to_seven()
  expect not possession.reserve(0, each(sections(2, 4), sections(7, 8), sections(9, 9)))
  expect possession.reserve(0, sections(3, 7))
}

test "closing a site frees its sections, and nobody else's" {
  var possession = three_to_seven()
  protection = possession.open(2)
  expect possession.reserve(2, sections(3, 4)) and possession.reserve(0, sections(5, 5))
  possession.close(take protection)
  expect possession.holders == [none, none, 0, none, none]
}

test "there's no handback until every site is closed" {
  var possession = three_to_seven()
  possession.leave(0)
  possession.leave(1)
  expect possession.hand_back(0) is none

  protection = possession.open(2)
  expect possession.hand_back(1) is none

  possession.close(take protection)
  expect possession.hand_back(2) == Handback { at: 2 }
}

test "there's no handback while a train is inside" {
  var possession = three_to_seven()
  possession.close(possession.open(2))
  possession.leave(1)

  section = each(3..8)
  expect possession.reserve(0, Run.single(section))
  expect possession.hand_back(0) is none

  possession.release(0, section)
  possession.leave(0)
  expect possession.hand_back(1) == Handback { at: 1 }
}

test "there's no handback while a train is yet to enter, though the line is empty" {
  var possession = three_to_seven()
  possession.close(possession.open(2))
  possession.leave(each(0, 1))
  expect possession.hand_back(0) is none
}
