// The coordinator's granting and removing of qualifications.
import calls
import server/backend { Staff, Tx }
import ../share/qualifications { Qualification, Qualifications }
import ./access
import ./state { Shift, State, Volunteer }

export mutation set(
  _: Staff,
  edit db: State,
  edit tx: Tx,
  id: Text,
  qualification: Qualification,
  is_held: Bool,
) {
  saved = db.volunteers.get(id) else fail calls.not_found("That volunteer is no longer listed.")
  qualifications = saved.qualifications.changed(qualification, is_held)
  db.volunteers.put(id, Volunteer { ..saved, qualifications })
  release_unqualified(edit db, id, qualifications, tx.now)
}

// Frees the coming places that depended on a qualification which this volunteer no longer has.
fn release_unqualified(edit db: State, id: Str, held: Qualifications, now: Moment) {
  for day in db.coming_days(now) {
    invariant db.has_same_history(old db, now)

    shift = access.open_shift(db, day, now)
    var crew = shift.crew
    if (crew.is_keeping(id) and not held.is_keeper) or (crew.is_led_by(id) and not held.is_lead) {
      crew.withdraw(id)
    } else if not held.is_mentor {
      crew.release_trainee(id)
    }

    if crew != shift.crew { db.shifts.put(day, Shift { ..shift, crew }) }
  }
}
