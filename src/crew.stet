// The people on one shift, and how they take and give up places.
import ../share/flight { lock_count, locks, max_keepers_per_lock, Lock }
import ../share/place { Place }

// The places are by volunteer id, so nobody can have two, and are in the order of signing up.
pub data Crew { places: Map<Text, Place> = Map() }

pub fn Crew.keeper_count(self, lock: Int) -> Int { @places.count((_, place) => place.keeps(lock)) }

pub fn Crew.is_keeping(self, id: Str) -> Bool { @places.get(id) is some(:keeper(_)) }

pub fn Crew.is_led_by(self, id: Str) -> Bool { @places.get(id) is some(:lead) }

pub fn Crew.trainee_of(self, mentor_id: Str) -> Text? {
  for id, place in @places {
    if place.trains_with(mentor_id) { return id }
  }

  none
}

pub fn Crew.locks_kept_alone(self, id: Str) -> List<Lock> {
  claim every lock: Lock { result.has(lock) == @is_only_keeper(id, lock) }

  locks.filter(lock => @is_only_keeper(id, lock))
}

fn Crew.is_only_keeper(self, id: Str, lock: Int) -> Bool {
  @places.get(id) is some(own)
    and own.keeps(lock)
    and not @places.any((other_id, place) => other_id != id and place.keeps(lock))
}

// ## What's true of every crew

pub fn Crew.is_sound(self) -> Bool {
  @has_no_crowded_lock() and @has_no_shared_place() and @has_no_lone_trainee()
}

fn Crew.has_no_crowded_lock(self) -> Bool {
  locks.all(lock => @keeper_count(lock) <= max_keepers_per_lock)
}

// There's room for one lead, and for one trainee with each mentor.
fn Crew.has_no_shared_place(self) -> Bool {
  @places.all((id, place) => place is :keeper(_) | :waiting or not @is_held_by_another(id, place))
}

fn Crew.has_no_lone_trainee(self) -> Bool {
  @places.all((_, place) => if place is :trainee(mentor_id) {
    @is_keeping(mentor_id)
  } else {
    true
  })
}

fn Crew.is_held_by_another(self, id: Str, place: Place) -> Bool {
  @places.any((other_id, held) => other_id != id and held == place)
}

// The harms that a sound crew rules out, worded without the helpers that the code uses.
pub proof fn nobody_is_double_booked(crew: Crew, a: Text, b: Text, lock: Lock) {
  require crew.is_sound() and a != b
  claim not (crew.places.get(a) is some(:lead) and crew.places.get(b) is some(:lead))
  claim crew.places.count((_, place) => place is :keeper(run) and run.first <= lock <= run.last)
    <= 2
  claim if crew.places.get(a) is some(:trainee(mentor_id)) {
    crew.places.get(mentor_id) is some(:keeper(_)) and crew.places.get(b) != crew.places.get(a)
  }

  prove locks[lock - 1] == lock
}

// ## Taking and giving up places

pub type Obstacle = lead_taken | lock_full(Lock) | mentor_absent | mentor_busy

// The caps, as NOTES.md has them, worded without the helpers that the code uses.
pub spec fn Crew.has_room_for(self, id: Str, place: Place) -> Bool {
  is_untaken = every other, held in @places { other == id or held != place }
  match place {
    :lead => is_untaken
    :keeper(run) => every lock in run.first..=run.last { @has_room_at(id, lock) }
    :trainee(mentor_id) => @can_be_joined(id, mentor_id) and is_untaken
    :waiting => true
  }
}

spec fn Crew.has_room_at(self, id: Str, lock: Int) -> Bool {
  (@places.get(id) is some(:keeper(own)) and own.first <= lock <= own.last)
    or @places.count((_, place) => place is :keeper(run) and run.first <= lock <= run.last) < 2
}

spec fn Crew.can_be_joined(self, id: Str, mentor_id: Str) -> Bool {
  mentor_id != id and @places.get(mentor_id) is some(:keeper(_))
}

// Says what keeps this volunteer from a place. The place that they'd be leaving never does.
pub fn Crew.obstacle(self, id: Str, place: Place) -> Obstacle? {
  claim (result is none) == @has_room_for(id, place)

  // The reason that's given is true.
  claim match result {
    some(:lead_taken) => place is :lead
    some(:lock_full(lock)) => place.keeps(lock) and not @has_room_at(id, lock)
    some(:mentor_absent) => place is :trainee(mentor_id) and not @can_be_joined(id, mentor_id)
    some(:mentor_busy) => place is :trainee(mentor_id) and @can_be_joined(id, mentor_id)
    none => true
  }

  match place {
    :lead if @is_held_by_another(id, place) => :lead_taken
    :keeper(run) => :lock_full(try locks.first_where(it => run.has(it) and @is_full_for(id, it)))
    :trainee(mentor_id) if mentor_id == id or not @is_keeping(mentor_id) => :mentor_absent
    :trainee(_) if @is_held_by_another(id, place) => :mentor_busy
    else => none
  }
}

pub fn Crew.is_full_for(self, id: Str, lock: Int) -> Bool {
  claim result == (not @has_room_at(id, lock))

  is_there_already = @places.get(id) is some(held) and held.keeps(lock)
  not is_there_already and @keeper_count(lock) >= max_keepers_per_lock
}

pub fn Crew.take_place(edit self, id: Str, place: Place) {
  claim succeeds == (old self).has_room_for(id, place)
  claim if fails { identical(self, old self) } else { @places.get(id) == place }
  claim if old @has_no_crowded_lock() { @has_no_crowded_lock() }
  claim if old @has_no_shared_place() { @has_no_shared_place() }
  claim if old @has_no_lone_trainee() { @has_no_lone_trainee() }
  claim if succeeds {
    every other: Text {
      if other != id {
        spec held = (old @places).get(other)
        @places.get(other) == if place is :keeper(_) { held } else { once_gone(id, held) }
      }
    }
  }

  if @obstacle(id, place) is some(obstacle) { fail obstacle }
  if place is not :keeper(_) { @release_trainee(id) }
  @places[id] = place
}

pub fn Crew.withdraw(edit self, id: Str) {
  claim not @places.has(id)
  claim if old @has_no_crowded_lock() { @has_no_crowded_lock() }
  claim if old @has_no_shared_place() { @has_no_shared_place() }
  claim if old @has_no_lone_trainee() { @has_no_lone_trainee() }
  claim every other: Text {
    if other != id {
      @places.get(other) == once_gone(id, (old @places).get(other))
    }
  }

  @release_trainee(id)
  @places.retain((other_id, _) => other_id != id)
}

// When a mentor goes, their trainee moves to the waiting list and everyone else stays put.
pub spec fn once_gone(mentor_id: Str, held: Place?) -> Place? {
  if held is some(:trainee(id)) and id == mentor_id { some(:waiting) } else { held }
}

pub fn Crew.release_trainee(edit self, mentor_id: Str) {
  claim every id: Text {
    @places.get(id) == once_gone(mentor_id, (old @places).get(id))
  }

  claim every lock in 1..=lock_count { @keeper_count(lock) == (old self).keeper_count(lock) }

  for _, edit place in @places {
    if place.trains_with(mentor_id) { place = :waiting }
  }
}
