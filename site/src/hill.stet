// The cross-section of one shift, with names above the chambers and walking times between them.
import icons { Icon }
import ../../share/flight { lock_name, locks, walk_minutes, Lock, Run }
import ../../share/wording { run_label }
import ../../src/plan { Move }
import ../../src/roster { Member, Roster }
import ./hill_shape {
  across, down, height, lock_x, mark_height, place_marks, place_tags, pound_middle, tag_height,
  water_y, width, Tag,
}
import ./lock_dialog { LockDialog }
import ./place_buttons { claim_label, PlaceButton }
import ./scenery { Scenery }

// A run, and its keeper unless one is wanted.
data Post { run: Run, keeper: Member? }

fn posts_of(shift: Roster) -> List<Post> {
  var posts = shift.cover.wanted_runs.map(run => Post { run, keeper: none })
  for member in shift.members {
    if member.place is :keeper(run) { posts.push(Post { run, keeper: member }) }
  }

  posts.sorted_by(post => (post.run.first, post.run.last))
}

pub fn keepers_at(shift: Roster, lock: Lock) -> Text {
  keepers = shift.members.filter(member => member.place is :keeper(run) and run.has(lock))
  names = keepers.map(it => if it.partner is some(trainee) {
    "{it.name} (with {trainee})"
  } else {
    copy it.name
  })

  if names.is_empty() { "No keeper" } else { names.join(" and ") }
}

pub view Hill(shift: Roster) {
  live posts = posts_of(shift)
  live tags = place_tags(@posts.map(post => post.run))
  live arrivals = (shift.plan?.moves else []).filter_map(move => {
    if move.to is :keeper(run) { some((copy move, run)) } else { none }
  })

  live marks = place_marks(@arrivals.map(it => it.1))
  live overhang = @marks.map(mark => mark.top + mark_height).max() else 0
  var chosen: Lock? = none

  <figure>
    <div class="hill" style.margin-bottom="{across(max(@overhang, height) - height)}%">
      <LeadTag shift={shift}/>
      <div class="drawing">
        <svg viewBox="0 0 {width} {height}" aria-hidden="true">
          <Scenery bare_locks={shift.cover.bare_locks}/>
          for i, tag in @tags key i { <Pointers tag={tag}/> }
        </svg>
        for i, tag in @tags key @posts[i].keeper?.id else run_label(tag.run) {
          <NameTag shift={shift} tag={tag} keeper={@posts[i].keeper}/>
        }
        for i, mark in @marks key i {
          <div
            class="mark"
            data-to={run_label(mark.run)}
            style.left="{across(mark.left())}%"
            style.top="{down(mark.top)}%"
            style.width="{across(mark.right() - mark.left())}%"
            style.height="{down(mark_height)}%"
          >
            <Mover shift={shift} move={@arrivals[i].0}/>
          </div>
        }
      </div>
      <ol aria-label="The locks, from the bottom of the hill">
        for lock in locks {
          <LockLabel shift={shift} lock={lock} on.choose={@chosen = lock}/>
        }
      </ol>
    </div>
    <figcaption>
      "Times are walks along the towpath. The boat stops below the first lock with no keeper."
      if shift.plan is not none { " The numbered marks show where the plan's movers would go." }
    </figcaption>
  </figure>
  if @chosen is some(chosen) {
    <LockDialog shift={shift} lock={chosen} on.close={@chosen = none}/>
  }
}

// The lines from a name down to each of its chambers.
view Pointers(tag: Tag) {
  for lock in tag.run.locks() {
    x = lock_x(lock) + (if tag.is_raised { -10 } else { 0 })
    <path class="pointer" d="M{x} {tag.top + tag_height} V{water_y(lock) - 18} m-3 -4 l3 4 l3 -4"/>
  }
}

view NameTag(shift: Roster, tag: Tag, keeper: Member?) {
  <div
    class="slot"
    data-run={run_label(tag.run)}
    style.left="{across(tag.left())}%"
    style.top="{down(tag.top)}%"
    style.width="{across(tag.right() - tag.left())}%"
    style.height="{down(tag_height)}%"
  >
    if keeper is some(member) {
      <p class="tag" class.mine={member.id == shift.mine?.id} title={member.name}>
        <strong class="wide">{member.name}</strong>
        <strong class="compact">{initials(member.name)}</strong>
        if member.partner is some(trainee) { <small class="wide">"with {trainee}"</small> }
      </p>
    } else if shift.offers.has(:keeper(tag.run)) {
      <PlaceButton
        shift={shift}
        place={:keeper(tag.run)}
        class="tag wanted"
        aria-label="Keeper wanted: {claim_label(shift, tag.run)}"
      >
        <strong class="wide">"Keeper wanted"</strong>
        <small class="wide">{claim_label(shift, tag.run)}</small>
        <strong class="compact">"+"</strong>
      </PlaceButton>
    } else {
      <p class="tag wanted">
        <strong class="wide">
          if shift.timing is :open { "Keeper wanted" } else { "No keeper" }
        </strong>
        <strong class="compact">"?"</strong>
      </p>
    }
  </div>
}

// A move's number in the plan, and who would make it.
view Mover(shift: Roster, move: Move) {
  index = (shift.plan?.moves else []).find(move) else return
  name = shift.members.first_where(it => it.id == move.id)?.name else return

  <p class="mover" title="{name} would move here">
    <b>"{index + 1}"</b>
    <span class="wide">{name}</span>
    <span class="compact">{initials(name)}</span>
  </p>
}

view LeadTag(shift: Roster) {
  <div class="lead">
    <Icon name={icons.flag}/>
    if shift.members.first_where(member => member.place is :lead) is some(lead) {
      <p class="tag" class.mine={lead.id == shift.mine?.id}>
        <strong>{lead.name}</strong><small>"leads the shift"</small>
      </p>
    } else if shift.offers.has(:lead) {
      <PlaceButton
        shift={shift}
        place={:lead}
        class="tag wanted"
        aria-label="Lead wanted: Take the lead"
      >
        <strong>"Lead wanted"</strong><small>"Take the lead"</small>
      </PlaceButton>
    } else {
      <p class="tag wanted">
        <strong>
          if shift.timing is :open { "Lead wanted" } else { "No lead" }
        </strong>
      </p>
    }
    for move in shift.plan?.moves else [] if move.to is :lead { <Mover shift={shift} move={move}/> }
  </div>
}

view LockLabel(shift: Roster, lock: Lock, on.choose) {
  <li class.bare={shift.cover.bare_locks.has(lock)}>
    <button
      class="lock ghost"
      aria-label="Lock {lock}, {lock_name(lock)}"
      style.left="{across(lock_x(lock))}%"
      style.top="{down(water_y(lock) + 44)}%"
      on.click={on.choose()}
    >
      <b>"{lock}"</b>
      <u>{lock_name(lock)}</u>
    </button>
    <span class="keepers compact">{keepers_at(shift, lock)}</span>
    if Lock.of(lock + 1) is some(next) {
      <span
        class="walk"
        style.left="{across(pound_middle(lock) - 7)}%"
        style.top="{down(water_y(lock) - 35)}%"
      >
        "{walk_minutes(lock, next)} min"
      </span>
    }
  </li>
}

fn initials(name: Str) -> Text {
  var letters = "", is_word_start = true
  for letter in name.chars {
    if is_word_start and not letter.is_space() and letters.char_count() < 2 {
      letters.push_char(letter)
    }

    is_word_start = letter.is_space()
  }

  letters
}

expect initials(" Éva  Bell Jones") == "ÉB"
