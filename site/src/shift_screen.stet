// The front page, which is about one shift: the next, unless the address names a day.
import icons { Icon }
import time { Date }
import ../../share/days { long_day }
import ../../src/fortnight
import ../../src/roster
import ./crew_lists { CrewList, Trainees }
import ./headline { Headline }
import ./hill { Hill }
import ./layout { Shell }
import ./notice_board { NoticeBoard }
import ./place_buttons { PlaceQuestion }
import ./plan_board { PlanBoard }
import ./request_notice { RequestNotice }
import ./strip { Strip }
import ./your_place { YourPlace }

view FrontPage(day: Date? = none) at "/" in Shell {
  live shift = await Server.roster.shift(day)
  live outlooks = await Server.fortnight.outlooks()

  <title>"{long_day(@shift.day)} · The Tansy Hill Flight"</title>
  if @shift.is_coordinator and @outlooks.all(it => it.keeper_counts.sum() == 0) {
    <p class="alert">
      <span>
        "No locks are claimed this fortnight. "
        <a href="/people">"Invite people, or load the sample"</a> "."
      </span>
    </p>
  }
  <RequestNotice key={@shift.day} day={@shift.day} request={@shift.request} mine={@shift.mine}/>
  <PlaceQuestion shift={@shift}/>
  <Strip outlooks={@outlooks} shown_day={@shift.day}/>
  <article class="story" key={@shift.day}>
    <header>
      <Headline shift={@shift}/>
      <DayLinks day={@shift.day}/>
    </header>
    <Hill shift={@shift}/>
    if @shift.plan is some(plan) { <PlanBoard shift={@shift} plan={plan}/> }
    <NoticeBoard shift={@shift}/>
    <div class="columns">
      <YourPlace shift={@shift}/>
      <Trainees shift={@shift}/>
      <CrewList shift={@shift}/>
    </div>
  </article>
}

view DayLinks(day: Date) {
  <nav class="day-links" aria-label="Other days">
    if day.plus_days(-1) is some(before) {
      <a class="button ghost icon" href="/?day={before}" aria-label="The day before">
        <Icon name={icons.chevron_left}/>
      </a>
    }
    if day.plus_days(1) is some(after) {
      <a class="button ghost icon" href="/?day={after}" aria-label="The day after">
        <Icon name={icons.chevron_right}/>
      </a>
    }
  </nav>
}
