// Invented volunteers and a fortnight of their shifts, for the coordinator to try the roster with.
// They have no accounts, so nobody can sign in as one of them.
import calls
import time { Date }
import server/backend { Staff, Tx }
import ../share/flight { Lock, Run }
import ../share/place { Place }
import ../share/qualifications { Qualifications }
import ./access
import ./calendar
import ./crew { Crew }
import ./places
import ./state { is_sample, sample_prefix, Shift, State, Volunteer }

table Sample | full_name: Str   | is_keeper: Bool | is_mentor: Bool | is_lead: Bool {
  marjorie   | "Marjorie Oakes" | true            | true            | true
  dev        | "Dev Patel"      | true            | false           | true
  hilary     | "Hilary Stroud"  | true            | false           | true
  alun       | "Alun Pryce"     | true            | true            | false
  bea        | "Bea Okafor"     | true            | true            | false
  colin      | "Colin Tranter"  | true            | false           | false
  edie       | "Edie Marsh"     | true            | false           | false
  farid      | "Farid Haddad"   | true            | false           | false
  gwen       | "Gwen Lister"    | true            | false           | false
  ivor       | "Ivor Bell"      | true            | false           | false
  jun        | "Jun Takeda"     | false           | false           | false
  kit        | "Kit Sorrell"    | false           | false           | false
  nia        | "Nia Campbell"   | false           | false           | false
}

fn Sample.id(self) -> Text {
  claim is_sample(result)

  "{sample_prefix}{@name}"
}

fn Sample.volunteer(self) -> Volunteer {
  Volunteer {
    name: @full_name,
    qualifications: Qualifications {
      is_keeper: @is_keeper,
      is_mentor: @is_mentor,
      is_lead: @is_lead,
    },
  }
}

data SignUp { who: Sample, place: Place }

fn leads(who: Sample) -> SignUp { SignUp { who, place: :lead } }
fn waits(who: Sample) -> SignUp { SignUp { who, place: :waiting } }
fn joins(who: Sample, mentor: Sample) -> SignUp { SignUp { who, place: :trainee(mentor.id()) } }

fn keeps(who: Sample, first: Lock, last: Lock) -> SignUp {
  SignUp { who, place: :keeper(Run { first, last }) }
}

// The sample's week. On Saturday, everyone has chosen the locks by the café.
fn sign_ups(weekday: Int) -> List<SignUp> {
  match weekday {
    1 => [
      leads(:marjorie), keeps(:colin, 1, 2), keeps(:alun, 3, 5), keeps(:edie, 5, 6),
      keeps(:ivor, 9, 9), joins(:jun, :alun), waits(:kit),
    ]
    2 => [
      leads(:dev), keeps(:gwen, 1, 2), keeps(:farid, 3, 4), keeps(:bea, 5, 6),
      keeps(:hilary, 7, 8), keeps(:ivor, 9, 9), joins(:nia, :bea),
    ]
    3 => [keeps(:alun, 1, 2), keeps(:edie, 4, 6)]
    4 => [
      keeps(:colin, 1, 2), keeps(:bea, 3, 5), keeps(:gwen, 6, 6), keeps(:farid, 7, 7),
      keeps(:ivor, 8, 9),
    ]
    5 => [
      leads(:hilary), keeps(:marjorie, 3, 4), keeps(:edie, 5, 6), keeps(:dev, 7, 8),
      keeps(:alun, 9, 9), joins(:kit, :marjorie),
    ]
    6 => [
      leads(:dev), keeps(:bea, 3, 4), keeps(:colin, 4, 4), keeps(:edie, 5, 5),
      keeps(:farid, 5, 6), keeps(:gwen, 6, 6),
    ]
    else => [
      leads(:marjorie), keeps(:alun, 1, 2), keeps(:gwen, 3, 5), keeps(:colin, 4, 6),
      keeps(:bea, 7, 8), keeps(:hilary, 8, 9), joins(:jun, :alun), joins(:nia, :bea),
    ]
  }
}

fn has_sample(db: State) -> Bool { db.volunteers.all().keys().any(id => is_sample(id)) }

// A shift that a real volunteer has signed up for is left as it is.
export mutation load(_: Staff, edit db: State, edit tx: Tx) {
  claim if succeeds {
    every day: Date { db.stays_qualified(old db, day) }
  }

  claim if succeeds {
    every day: Date { is_untouched_or_filled(old db, db, day) }
  }

  if has_sample(db) {
    fail calls.invalid("The sample volunteers are already here.")
  }

  add_volunteers(edit db)
  spec with_sample = db
  prove every it: Date { db.stays_qualified(old db, it) }

  for day in calendar.fortnight(tx.now) {
    invariant db.has_same_history(old db, tx.now)
    invariant every it: Date { is_untouched_or_filled(old db, db, it) }
    invariant identical(db.volunteers, with_sample.volunteers)
    invariant every it: Date { db.stays_qualified(old db, it) }

    shift = access.open_shift(db, day, tx.now)
    if shift.crew.places.is_empty() {
      spec earlier = db
      db.shifts.put(day, Shift { ..shift, crew: sample_crew(day.weekday()) })
      prove db.is_qualified_on(day)
      prove every it: Date {
        if it != day { db.stays_qualified(earlier, it) }
      }
    }
  }
}

spec fn is_untouched_or_filled(before: State, after: State, day: Date) -> Bool {
  identical(after.shifts.row(day), before.shifts.row(day))
    or (before.shift(day).crew.places.is_empty()
      and every id, _ in after.shift(day).crew.places { is_sample(id) })
}

fn add_volunteers(edit db: State) {
  claim every who: Sample {
    db.qualifications_of(who.id()) == who.volunteer().qualifications
  }

  claim every id: Text {
    if (old db).volunteers.has(id) { db.qualifications_of(id) == (old db).qualifications_of(id) }
  }

  for who in Sample.all { db.volunteers.insert(who.id(), who.volunteer()) }
}

fn sample_crew(weekday: Int) -> Crew {
  claim every id, _ in result.places { is_sample(id) }
  claim every id, place in result.places {
    match place {
      :lead => any who: Sample { who.id() == id and who.is_lead }
      :keeper(_) => any who: Sample { who.id() == id and who.is_keeper }
      :trainee(mentor_id) => any who: Sample { who.id() == mentor_id and who.is_mentor }
      :waiting => true
    }
  }

  Crew { places: Map.of(sign_ups(weekday), it => (it.who.id(), it.place)) }
}

export mutation remove(_: Staff, edit db: State, edit tx: Tx) {
  spec first = calendar.next_shift(old tx.now)
  claim db.has_same_history(old db, tx.now)
  claim every day: Date { day < first or db.stays_qualified(old db, day) }
  claim every day: Date { day < first or only_sample_has_left(old db, db, day) }

  for who in Sample.all {
    invariant every day: Date { day < first or only_sample_has_left(old db, db, day) }

    places.remove_volunteer(edit db, who.id(), tx.now)
  }
}

// Every real volunteer has the place that they had, or is waiting if their mentor has gone.
spec fn only_sample_has_left(before: State, after: State, day: Date) -> Bool {
  every id: Text {
    (old_place, new_place) = (before.place_of(id, day), after.place_of(id, day))
    has_lost_mentor =
      old_place is some(:trainee(mentor_id)) and after.place_of(mentor_id, day) is none
    if new_place is none {
      old_place is none or is_sample(id)
    } else {
      new_place == (if has_lost_mentor { some(Place.waiting) } else { old_place })
        and after.qualifications_of(id) == before.qualifications_of(id)
    }
  }
}
