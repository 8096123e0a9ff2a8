// What one volunteer does on a shift.
import ./flight { Run }

pub type Place = lead | keeper(run: Run) | trainee(mentor_id: Text) | waiting

pub fn Place.keeps(self, lock: Int) -> Bool { self is :keeper(run) and run.has(lock) }

pub fn Place.trains_with(self, id: Str) -> Bool { self is :trainee(mentor_id) and mentor_id == id }
