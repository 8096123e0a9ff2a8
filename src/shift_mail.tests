// What has to hold of every mail about a shift, whichever queue sends it.
import server/scenarios
import ./asking { ask_as, coordinator }
import ./crew { keeping, Place }
import ./main { play }
import ./people
import ./planning { qualify, spare_mentor, SpareMentor }
import ./slow_relay { mail_after_delay, use_slow_relay, Stage }
import ./team { Actor }

with scenarios

table News  | words: Str {
  taken_off | "has taken you off this shift"
  waiting   | "you're on the waiting list"
  asked     | "asks you to move"
}

// Brings the news about. Tess is its reader, unless it's a request to Ed.
fn cause(news: News, crew: SpareMentor) {
  match news {
    :taken_off => coordinator().client.send(crew.tess.withdrawal())
    :waiting => crew.ed.client.send(crew.ed.withdrawal())
    :asked => ask_as(crew.lee)
  }
}

// The judge is what the coordinator's screens say.
fn is_true(news: News, reader: Actor) -> Bool {
  office = coordinator()
  (shift, everyone) = (office.roster(), office.client.send(Server.people.list()))
  place = shift.members.first_where(it => it.id == reader.id)?.place
  is_open = everyone.any(it => it.id == reader.id and it.status is :active)
  is_open and match news {
    :taken_off => place is none
    :waiting => place is some(:waiting)
    :asked => shift.asked_ids.has(reader.id)
  }
}

type Change = takes_place(u8) | withdraws | is_taken_off | gap_is_filled | is_closed

fn make(change: Change, reader: Actor, crew: SpareMentor) {
  office = coordinator().client
  shift = reader.roster() catch _ { return }  // Their account is closed.
  match change {
    :takes_place(pick) => reader.sign_up(shift.offers[Int(pick) % shift.offers.size])
    :withdraws => if shift.mine is not none { reader.client.send(reader.withdrawal()) }
    :is_taken_off => if shift.mine is not none { office.send(reader.withdrawal()) }
    :gap_is_filled => crew.ann.sign_up(keeping(1, 2))
    :is_closed => office.send(Server.people.set_disabled(reader.id, true))
  }
}

test "whatever happens while the relay is slow, it takes just the news that's true" (
  news: News,
  slow_stage: Stage,
  changes: [Change?; 2],
) {
  set_time_limit(5m)
  play(() => {
    crew = spare_mentor()
    qualify(crew.ann, :mentor)
    (reader, name) = if news is :asked { (copy crew.ed, "ed") } else { (copy crew.tess, "tess") }
    use_slow_relay()
    cause(news, crew)
    mails = mail_after_delay(slow_stage, () => {
      for change in changes.filter_map(it => it) { make(change, reader, crew) }
    })

    told = News.all.filter(kind => {
      mails.any(it => it.contains("To: {name}@example.com") and it.contains(kind.words))
    })

    expect told.all(kind => is_true(kind, reader))
    expect told.has(news) == is_true(news, reader)
  })
}
