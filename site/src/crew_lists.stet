// The columns that list a shift's crew, its mentors and its waiting list.
import ../../src/roster { Member, Roster }
import ./phone_link { PhoneLink }
import ./place_buttons { PlaceButton, WithdrawButton }
import ./your_place { Duty }

pub view CrewList(shift: Roster) {
  live crew = shift.members
    .filter(member => member.place is :lead | :keeper(_))
    .sorted_by(member => if member.place is :keeper(run) { Int(run.first) } else { 0 })

  <section class="stack crew">
    <h2>"The crew"</h2>
    if @crew.is_empty() {
      <p class="muted">"There's no lead, and there are no keepers."</p>
    }
    <ul class="list">
      for member in @crew { <MemberRow shift={shift} member={member}/> }
    </ul>
  </section>
}

pub view Trainees(shift: Roster) {
  live paired = shift.members.filter(member => member.place is :trainee(_))
  live waiting = shift.members.filter(member => member.place is :waiting)
  live free_mentors = shift.members.filter(it => {
    shift.timing is :open and it.is_mentor and it.place is :keeper(_) and it.partner is none
  })

  <section class="stack">
    <h2>"Trainees"</h2>
    if @paired.is_empty() and @free_mentors.is_empty() {
      <p class="muted">
        if shift.timing is :open {
          "No mentor is keeping locks on this shift."
        } else {
          "Nobody is down to train on this shift."
        }
      </p>
    } else {
      <ul class="list training">
        for member in @paired { <MemberRow shift={shift} member={member}/> }
        for mentor in @free_mentors { <FreeMentorRow shift={shift} mentor={mentor}/> }
      </ul>
    }
    if not @waiting.is_empty() {
      <h3>"Waiting list"</h3>
      <ul class="list waiting">
        for member in @waiting { <MemberRow shift={shift} member={member}/> }
      </ul>
    }
    if shift.mine is none and @free_mentors.is_empty() and shift.offers.has(:waiting) {
      <div><PlaceButton shift={shift} place={:waiting}>"Join the waiting list"</PlaceButton></div>
    }
  </section>
}

view FreeMentorRow(shift: Roster, mentor: Member) {
  <li>
    <div>
      "{mentor.name} can take a trainee"
      if shift.sample_ids.has(mentor.id) { " " <span class="sample">"Sample"</span> }
      <small><Duty member={mentor}/></small>
    </div>
    if shift.offers.has(:trainee(mentor.id)) {
      <PlaceButton
        shift={shift}
        place={:trainee(mentor.id)}
        class="primary small"
        aria-label="Join {mentor.name}"
      >
        "Join"
      </PlaceButton>
    }
  </li>
}

view MemberRow(shift: Roster, member: Member) {
  <li>
    <div>
      <span class="name">{member.name}</span>
      if shift.sample_ids.has(member.id) { " " <span class="sample">"Sample"</span> }
      if shift.staying_ids.has(member.id) { " " <span class="badge">"Staying put"</span> }
      <small><Duty member={member}/></small>
    </div>
    if shift.phones.get(member.id) is some(phone) { <PhoneLink phone={phone}/> }
    if shift.is_coordinator and shift.timing is :open and member.id != shift.mine?.id {
      <WithdrawButton
        shift={shift}
        member={member}
        class="ghost small"
        aria-label="Take off {member.name}"
      >
        "Take off"
      </WithdrawButton>
    }
  </li>
}
