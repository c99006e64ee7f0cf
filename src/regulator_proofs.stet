// Why there's a way out exactly when no two trains face each other.
part of regulator

spec fn faces(a: Course, b: Course) -> Bool {
  a != b and is_on_route(b.at, a) and is_on_route(a.at, b)
}

spec fn none_face(inside: [Course]) -> Bool {
  every a in inside {
    every b in inside { not faces(a, b) }
  }
}

spec fn is_clear_below(course: Course, inside: [Course]) -> Bool {
  every other in inside { not (course.reach.first <= other.at < course.at) }
}

spec fn lowest(courses: [Course]) -> Course {
  require not courses.is_empty()
  claim courses.has(result) and every course in courses { result.at <= course.at }

  if courses.size == 1 or courses[0].at <= lowest(courses[1..]).at { return courses[0] }
  lowest(courses[1..])
}

spec fn highest(courses: [Course]) -> Course {
  require not courses.is_empty()
  claim courses.has(result) and every course in courses { result.at >= course.at }

  if courses.size == 1 or courses[0].at >= highest(courses[1..]).at { return courses[0] }
  highest(courses[1..])
}

// Neither of two trains that face each other can go before the other has.
proof fn facing_trains_stay(a: Course, b: Course, inside: [Course]) {
  require inside.has(a) and inside.has(b) and faces(a, b)
  decreases inside.size
  claim not can_leave(a, inside) and not has_way_out(inside)

  prove every turn, first in inside {
    if has_clear_run(first, inside) {
      first != a
        and not can_leave(a, inside.without(turn))
        and not has_way_out(inside.without(turn))
    }
  } by {
    facing_trains_stay(a, b, inside.without(turn))
  }
}

// Take the highest train that has nobody in its way below it. If the next train up were in its way,
// that one would have somebody in its way below, and so the two would face each other.
proof fn one_has_clear_run(inside: [Course]) {
  require none_face(inside) and not inside.is_empty()
  claim any course in inside { has_clear_run(course, inside) }

  prove is_clear_below(lowest(inside), inside)

  top = highest(inside.filter(course => is_clear_below(course, inside)))
  above = inside.filter(other => other.at > top.at)
  if not above.is_empty() {
    prove not is_clear_below(lowest(above), inside)
    prove is_on_route(top.at, lowest(above))
    prove not is_on_route(lowest(above).at, top)
  }

  prove has_clear_run(top, inside)
}

proof fn all_can_leave(inside: [Course]) {
  require none_face(inside)
  decreases inside.size
  claim has_way_out(inside)

  if not inside.is_empty() {
    one_has_clear_run(inside)
    if inside.find_where(course => has_clear_run(course, inside)) is some(turn) {
      all_can_leave(inside.without(turn))
    }
  }
}

proof fn way_out_means_none_face(inside: [Course]) {
  claim has_way_out(inside) == none_face(inside)

  if none_face(inside) { all_can_leave(inside) }
  prove every a in inside {
    every b in inside {
      if faces(a, b) { not has_way_out(inside) }
    }
  } by {
    facing_trains_stay(a, b, inside)
  }
}

// If there's a way out before a move, any two trains that face each other after it include the
// mover.
proof fn only_the_mover_can_face(inside: [Course], move: Course) {
  require has_way_out(inside)
  claim has_way_out(after_move(inside, move))
    == every other in inside { other.train == move.train or not faces(other, move) }
  claim every other in inside {
    if other.train != move.train and faces(other, move) {
      not can_leave(other, after_move(inside, move))
    }
  } by {
    facing_trains_stay(other, move, after_move(inside, move))
  }

  // The others haven't moved, and no two of them faced each other before.
  way_out_means_none_face(inside)
  way_out_means_none_face(after_move(inside, move))
}
