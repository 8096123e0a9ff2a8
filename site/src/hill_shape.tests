import ../../share/flight { locks, max_keepers_per_lock }

test "names never overlap or leave the drawing, and each is over just its own locks" (
  picks: List<u8>,
) {
  var runs = List<Run>()
  for pick in picks {
    run = flight.runs[Int(pick) % flight.runs.size]
    has_room = run.locks().all(lock => runs.count(it => it.has(lock)) < max_keepers_per_lock)
    if has_room { runs.push(run) }
  }

  tags = place_tags(runs)
  for i, tag in tags {
    expect tag.top >= 0 and tag.left() >= 0 and tag.right() <= width
    expect locks.filter(lock => tag.left() < lock_x(lock) < tag.right()) == runs[i].locks()
    for other in tags[..i] {
      are_side_by_side = tag.right() < other.left() or other.right() < tag.left()
      expect are_side_by_side or (tag.top - other.top).abs() > tag_height
    }
  }
}

test "the marks for moves never overlap" (picks: List<u8>) {
  marks = place_marks(picks.map(pick => flight.runs[Int(pick) % flight.runs.size]))
  for i, mark in marks {
    for other in marks[..i] {
      are_side_by_side = mark.right() < other.left() or other.right() < mark.left()
      expect are_side_by_side or (mark.top - other.top).abs() >= mark_spacing
    }
  }
}
