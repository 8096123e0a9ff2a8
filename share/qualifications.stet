// What the coordinator has signed a volunteer off to do. Someone with nothing is a trainee.

pub table Qualification | label: Str {
  keeper                | "Keeper"
  mentor                | "Mentor"
  lead                  | "Lead"
}

pub data Qualifications { is_keeper: Bool = false, is_mentor: Bool = false, is_lead: Bool = false }
  where is_keeper or not (is_mentor or is_lead)

pub fn Qualifications.has(self, qualification: Qualification) -> Bool {
  match qualification {
    :keeper => @is_keeper
    :mentor => @is_mentor
    :lead => @is_lead
  }
}

// Mentors and leads are keepers too, so the keeper's qualification comes with either of those, and
// takes both with it when it goes.
pub fn Qualifications.changed(self, qualification: Qualification, is_held: Bool) -> Qualifications {
  claim result.has(qualification) == is_held
  claim every other: Qualification {
    comes_too = is_held and other is :keeper
    goes_too = not is_held and qualification is :keeper
    other == qualification or result.has(other) == (comes_too or (@has(other) and not goes_too))
  }

  is_keeper = @is_keeper or is_held
  match qualification {
    :keeper => if is_held { Qualifications { ..self, is_keeper } } else { Qualifications {} }
    :mentor => Qualifications { ..self, is_keeper, is_mentor: is_held }
    :lead => Qualifications { ..self, is_keeper, is_lead: is_held }
  }
}
