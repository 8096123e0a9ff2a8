// A volunteer's own places in the fortnight, and the shifts that one more person would complete.
import ../../share/days { long_day }
import ../../src/fortnight { Outlook }
import ./headline { HeadlineWords, SampleWarning }
import ./layout { Shell }
import ./request_notice { RequestNotice }
import ./strip { SmallHill }
import ./your_place { Duty }

view MyShifts() at "/mine" in Shell {
  live outlooks = await Server.fortnight.outlooks()
  live booked = @outlooks.filter(it => it.mine is not none)
  live nearly = @outlooks.filter(it => it.mine is none and it.cover.people_needed == 1)

  <title>"My shifts"</title>
  <h1>"My shifts"</h1>
  for outlook in @outlooks {
    <RequestNotice day={outlook.day} request={outlook.request} mine={outlook.mine}/>
  }
  <div class="columns">
    <section class="booked">
      <h2>"You're down for"</h2>
      if @booked.is_empty() {
        <p class="empty">"Nothing this fortnight. Choose a day on the roster to take a place."</p>
      }
      <ul class="list">
        for outlook in @booked { <ShiftRow outlook={outlook}/> }
      </ul>
    </section>
    <section class="one-short">
      <h2>"One person short"</h2>
      if @nearly.is_empty() {
        <p class="empty">"No other shift is just one person short."</p>
      }
      <ul class="list">
        for outlook in @nearly { <ShiftRow outlook={outlook}/> }
      </ul>
    </section>
  </div>
}

view ShiftRow(outlook: Outlook) {
  <li>
    <SmallHill outlook={outlook}/>
    <div>
      <a href="/?day={outlook.day}"><strong>{long_day(outlook.day)}</strong></a>
      if outlook.mine is some(mine) {
        <p class.danger={mine.place is :waiting}><Duty member={mine}/></p>
      }
      <small><HeadlineWords cover={outlook.cover}/></small>
      <SampleWarning count={outlook.sample_ids.size}/>
    </div>
  </li>
}
