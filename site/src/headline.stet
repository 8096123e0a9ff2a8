// The headline that names a shift's gap, and the lines around it.
import ../../share/days { long_day, shift_hours }
import ../../share/flight { lock_count, locks, Lock }
import ../../src/cover { Cover }
import ../../src/roster { Roster }
import ./unbroken { Unbroken }

const cafe_locks = [3, 4, 5, 6]

pub view Headline(shift: Roster) {
  <hgroup class="headline">
    <p class="kicker">
      <span class="verdict" class.covered={shift.cover.is_covered}>
        if shift.cover.is_covered { "Covered" } else { "Not covered" }
      </span>
      <span class="dateline">"{long_day(shift.day)}, {shift_hours}"</span>
    </p>
    <h1><Unbroken text={headline(shift.cover)}/></h1>
    <SampleWarning count={shift.sample_ids.size}/>
    <p class="standfirst">{standfirst(shift)}</p>
  </hgroup>
}

pub view SampleWarning(count: Int) {
  if count > 0 {
    <p class="sample-warning">
      "{count} of these volunteers {if count == 1 { "is a sample" } else { "are samples" }}, and won't come."
    </p>
  }
}

pub fn headline(cover: Cover) -> Text {
  if cover.is_covered { return "Help for boats all the way through" }
  if cover.bare_locks.is_empty() { return "Every lock kept, but nobody in charge" }
  gap = match cover.bare_locks.size {
    flight.lock_count => "any lock"
    1 => "lock {stretches(cover.bare_locks)}"
    else => "locks {stretches(cover.bare_locks)}"
  }

  if cover.has_lead { "No keeper at {gap}" } else { "No lead, and no keeper at {gap}" }
}

// Gives "1–2, 4 and 7–9".
pub fn stretches(bare_locks: [Lock]) -> Text {
  var ends = List<(Int, Int)>()
  for lock in bare_locks {
    if ends.last()?.1 == lock - 1 { ends[ends.size - 1].1 = lock } else { ends.push((lock, lock)) }
  }

  var names = ends.map(((first, last)) => if first == last { "{first}" } else { "{first}–{last}" })
  final = names.pop() else return ""
  if names.is_empty() { final } else { "{names.join(", ")} and {final}" }
}

fn standfirst(shift: Roster) -> Text {
  count = shift.members.size
  match shift.timing {
    :too_far_ahead => "This shift opens for sign-ups a fortnight ahead."
    :ended =>
      "This shift has ended. {count.with_noun("volunteer was", "volunteers were")} signed up."
    :open => "{turnout(shift)} {prospects(shift.cover)}"
  }
}

fn turnout(shift: Roster) -> Text {
  if shift.members.is_empty() { return "Nobody has signed up yet." }
  signed_up = "{shift.members.size.with_noun("volunteer has", "volunteers have")} signed up"
  is_huddled = shift.members.count(member => member.place is :keeper(_)) > 1
    and locks.all(lock => cafe_locks.has(lock) or shift.cover.bare_locks.has(lock))

  if is_huddled { "{signed_up}, but every keeper is by the café." } else { "{signed_up}." }
}

fn prospects(cover: Cover) -> Text {
  match cover.people_needed {
    0 => "There's a lead, and a qualified keeper at every lock."
    1 => "One more would complete the flight."
    else => "It would take {cover.people_needed} more to complete the flight."
  }
}

expect stretches([1, 2, 4, 7, 8, 9]) == "1–2, 4 and 7–9"
