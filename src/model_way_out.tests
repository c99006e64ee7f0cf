// The test for a way out, done step by step as README.md words it. It shares no code with the
// regulator.

// `paths` has, for each train, the section where it would stand after the move and then each one
// that it would still have to enter. It's empty for a train that isn't inside. Returns none if
// there's a way out, and otherwise the first train along the mover's path that would be shut in.
pub fn model_shut_in(paths: [List<Int>], mover: Int) -> Int? {
  var left = range_of(paths.size).filter(id => not paths[id].is_empty())
  while left.find_where(id => has_clear_run(paths, left, id)) is some(at) { left.remove(at) }
  if left.is_empty() { return none }

  for section in paths[mover] {
    if left.first_where(id => id != mover and paths[id][0] == section) is some(id) { return id }
  }

  panic("a move that leaves no way out shuts in a train on the mover's own route")
}

fn has_clear_run(paths: [List<Int>], left: [Int], id: Int) -> Bool {
  left.all(other => other == id or not paths[id].has(paths[other][0]))
}

fn range_of(size: Size) -> List<Int> { List.filled_by(size, at => at) }
