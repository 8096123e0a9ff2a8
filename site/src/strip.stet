// The strip of miniature hills, one for each shift of the fortnight.
import time { Date }
import ../../share/days { long_day, short_day }
import ../../share/flight { locks }
import ../../share/wording { lock_noun, lock_numbers }
import ../../src/cover { Cover }
import ../../src/fortnight { Outlook }
import ../../src/plan { Plan }
import ./unbroken { Unbroken }

pub view Strip(outlooks: List<Outlook>, shown_day: Date) {
  live covered = outlooks.count(it => it.cover.is_covered)
  live nearly = outlooks.count(it => it.cover.people_needed == 1)

  <div class="fortnight">
    <div class="row">
      <h2>"The coming fortnight"</h2>
      <p class="muted">
        "{@covered} of {outlooks.size} covered, and {@nearly} just one person short"
      </p>
    </div>
    <nav aria-label="The coming fortnight">
      for outlook in outlooks {
        <Miniature outlook={outlook} is_shown={outlook.day == shown_day}/>
      }
    </nav>
  </div>
}

view Miniature(outlook: Outlook, is_shown: Bool) {
  live cover = outlook.cover

  <a
    href="/?day={outlook.day}"
    class="miniature"
    class.covered={@cover.is_covered}
    class.nearly={@cover.people_needed == 1}
    title={long_day(outlook.day)}
    aria-current={if is_shown { "date" }}
  >
    <strong class="day">
      if outlook.is_today { "Today" } else { {short_day(outlook.day)} }
    </strong>
    if outlook.mine is some(mine) {
      <span class="you">
        if mine.place is :waiting { "Waiting" } else { "You" }
      </span>
    }
    <SmallHill outlook={outlook}/>
    <span class="need">
      match @cover.people_needed {
        0 => "Covered"
        1 => { "1 more: " <b><LastPlace cover={@cover}/></b> }
        else => "Needs {@cover.people_needed}"
      }
    </span>
    if outlook.plan is some(plan) { <span class="or-moves">{alternative(plan)}</span> }
    if not outlook.sample_ids.is_empty() { <span class="sample">"Sample"</span> }
  </a>
}

// Names the place that's left on a shift that needs just one person.
// A narrow day may have to put a run's numbers under "locks".
view LastPlace(cover: Cover) {
  if cover.wanted_runs.first() is some(run) {
    "{lock_noun(run.locks())} " <Unbroken phrase={lock_numbers(run.locks())}/>
  } else {
    "a lead"
  }
}

fn alternative(plan: Plan) -> Text {
  moves = plan.moves.size.with_noun("move", "moves")
  if plan.newcomers.is_empty() { "or {moves}" } else { "or {plan.newcomers.size} more and {moves}" }
}

// Each step is a lock, each dot a keeper, and the flag is the lead.
pub view SmallHill(outlook: Outlook) {
  <svg class="small-hill" viewBox="0 0 72 50" aria-hidden="true">
    <path class="flag" class.missing={not outlook.cover.has_lead} d="M2 19 V4 l11 4 l-11 4"/>
    <path class="earth" d="M0 50 V41 L71 15 V50 Z"/>
    for i, lock in locks key lock {
      top = 38 - 3 * i
      <rect
        class.missing={outlook.cover.bare_locks.has(lock)}
        data-lock="{lock}"
        x={8 * i}
        y={top}
        width="7"
        height="7"
      />
      for keeper in 0..outlook.keeper_counts[i] {
        <circle cx={F64(8 * i) + 3.5} cy={top - 3 - 5 * keeper} r="2"/>
      }
    }
  </svg>
}
