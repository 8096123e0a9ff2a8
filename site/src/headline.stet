// The headline that names a shift's gap, and the lines around it.
import ../../share/days { long_day, shift_hours }
import ../../share/flight { lock_count, locks }
import ../../share/wording { locks_name }
import ../../src/cover { Cover }
import ../../src/roster { Roster }
import ./unbroken { Unbroken }

const cafe_locks = [3, 4, 5, 6]

pub view Headline(shift: Roster) {
  <hgroup class="headline">
    <p class="kicker">
      <span class="verdict" class.covered={shift.cover.is_covered}>
        if shift.cover.is_covered { "Covered" } else { "Not covered" }
      </span>
      <span class="dateline">"{long_day(shift.day)}, {shift_hours}"</span>
    </p>
    <h1><HeadlineWords cover={shift.cover}/></h1>
    <SampleWarning count={shift.sample_ids.size}/>
    <p class="standfirst">{standfirst(shift)}</p>
  </hgroup>
}

pub view SampleWarning(count: Int) {
  if count > 0 {
    <p class="sample-warning">
      "{count} of these volunteers {if count == 1 { "is a sample" } else { "are samples" }}, and won't come."
    </p>
  }
}

pub view HeadlineWords(cover: Cover) {
  if cover.is_covered {
    "Help for boats all the way through"
  } else if cover.bare_locks.is_empty() {
    "Every lock kept, but nobody in charge"
  } else {
    if cover.has_lead { "No keeper at " } else { "No lead, and no keeper at " }
    if cover.bare_locks.size == lock_count {
      "any lock"
    } else {
      <Unbroken phrase={locks_name(cover.bare_locks)}/>
    }
  }
}

fn standfirst(shift: Roster) -> Text {
  count = shift.members.size
  match shift.timing {
    :too_far_ahead => "This shift opens for sign-ups a fortnight ahead."
    :ended =>
      "This shift has ended. {count.with_noun("volunteer was", "volunteers were")} signed up."
    :open => "{turnout(shift)} {prospects(shift.cover)}"
  }
}

fn turnout(shift: Roster) -> Text {
  if shift.members.is_empty() { return "Nobody has signed up yet." }
  signed_up = "{shift.members.size.with_noun("volunteer has", "volunteers have")} signed up"
  is_huddled = shift.members.count(member => member.place is :keeper(_)) > 1
    and locks.all(lock => cafe_locks.has(lock) or shift.cover.bare_locks.has(lock))

  if is_huddled { "{signed_up}, but every keeper is by the café." } else { "{signed_up}." }
}

fn prospects(cover: Cover) -> Text {
  match cover.people_needed {
    0 => "There's a lead, and a qualified keeper at every lock."
    1 => "One more would complete the flight."
    else => "It would take {cover.people_needed} more to complete the flight."
  }
}
