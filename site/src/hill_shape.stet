// Where things go in the cross-section, in the drawing's own units.
import ../../share/flight { walk_minutes, Lock, Run }

pub const width = 1200
pub const height = 470
pub const chamber_reach = 26  // from a chamber's middle to either gate
pub const tag_height = 52
pub const mark_height = 30
const mark_spacing = 48  // A phone's marks are taller.
const tag_reach = 52

// A longer walk makes a longer pound, though the shortest still has room for a boat.
pub fn lock_x(lock: Lock) -> Int { 96 + 104 * (lock - 1) + 5 * walk_minutes(1, lock) }

// The surface of the pound above a lock. Pound 0 is at the foot of the hill.
pub fn water_y(pound: Int) -> Int { 372 - 24 * pound }

pub fn pound_left(pound: Int) -> Int { Lock.of(pound).map(it => lock_x(it) + chamber_reach) else 0 }

pub fn pound_right(pound: Int) -> Int {
  Lock.of(pound + 1).map(it => lock_x(it) - chamber_reach) else width
}

pub fn pound_middle(pound: Int) -> Int { (pound_left(pound) + pound_right(pound)) / 2 }

// The box for a name, which spans the chambers of its run.
pub data Tag { run: Run, top: Int, is_raised: Bool = false }

pub fn Tag.left(self) -> Int { lock_x(@run.first) - tag_reach }
pub fn Tag.right(self) -> Int { lock_x(@run.last) + tag_reach }

// Gives a tag for each run, in the same order. A lock has at most two keepers, so two tiers are
// enough if the runs are placed from the bottom of the hill up.
pub fn place_tags(runs: [Run]) -> List<Tag> {
  var tags = runs.map(run => Tag { run, top: water_y(run.last) - 34 - tag_height })
  var lower_tier = List<Tag>()
  for i in List.filled_by(runs.size, it => it).sorted_by(it => runs[it].first) {
    tags[i].is_raised = lower_tier.any(other => share_a_lock(other.run, runs[i]))
    if not tags[i].is_raised { lower_tier.push(tags[i]) }
  }

  for edit tag in tags {
    for other in lower_tier {
      if tag.is_raised and share_a_lock(other.run, tag.run) {
        tag.top = min(tag.top, other.top - tag_height - 6)
      }
    }
  }

  tags
}

// Gives a mark for each run that a mover would take, in the same order. They go in the earth, under
// the locks' names.
pub fn place_marks(runs: [Run]) -> List<Tag> {
  var marks = List<Tag>()
  for run in runs {
    var top = water_y(run.first) + 90
    for other in marks {
      if share_a_lock(other.run, run) { top = max(top, other.top + mark_spacing) }
    }

    marks.push(Tag { run, top })
  }

  marks
}

fn share_a_lock(a: Run, b: Run) -> Bool { a.first <= b.last and b.first <= a.last }

// These give percentages, for the text that's laid over the drawing.
pub fn across(x: Int) -> F64 { F64(x) * 100.0 / F64(width) }
pub fn down(y: Int) -> F64 { F64(y) * 100.0 / F64(height) }
