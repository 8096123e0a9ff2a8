// What has to hold of every mail about a shift, whichever queue sends it.
import calls { Seen }
import server/scenarios { checkpoint, move_clock, power_loss, set_peer, start, wait, PeerResponse }
import ./fixtures { keeping, march, until_saturday_ends }
import ./main { play }
import ./people
import ./places
import ./slow_relay { mail_after_delay, refusals, use_slow_relay, Stage }
import ./team { ask_as, coordinator, qualify, spare_mentor, volunteer, Actor, SpareMentor }

with scenarios

table News  | words: Str {
  taken_off | "has taken you off this shift"
  waiting   | "you're on the waiting list"
  asked     | "asks you to move"
}

fn reader_of(news: News, crew: SpareMentor) -> (Actor, Text) {
  if news is :asked {
    (copy crew.ed, "ed@example.com")
  } else {
    (copy crew.tess, "tess@example.com")
  }
}

fn cause(news: News, crew: SpareMentor) {
  match news {
    :taken_off => coordinator().client.send(crew.tess.withdrawal())
    :waiting => crew.ed.client.send(crew.ed.withdrawal())
    :asked => ask_as(crew.lee)
  }
}

// The judge is what the coordinator's screens say.
fn is_true(news: News, reader: Actor) -> Bool {
  office = coordinator()
  (shift, everyone) = (office.roster(), office.client.send(Server.people.list()))
  place = shift.members.first_where(it => it.id == reader.id)?.place
  is_open = everyone.any(it => it.id == reader.id and it.status is :active)
  is_open and shift.timing is :open and match news {
    :taken_off => place is none
    :waiting => place is some(:waiting)
    :asked => shift.asked_ids.has(reader.id)
  }
}

type Change = takes_place(u8) | withdraws | is_taken_off | gap_is_filled | is_closed | shift_ends

fn make(change: Change, reader: Actor, crew: SpareMentor) {
  office = coordinator().client
  shift = reader.roster() catch _ { return }  // Their account is closed.
  if shift.timing is :ended { return }
  match change {
    :takes_place(pick) => reader.sign_up(shift.offers[Int(pick) % shift.offers.size])
    :withdraws => if shift.mine is not none { reader.client.send(reader.withdrawal()) }
    :is_taken_off => if shift.mine is not none { office.send(reader.withdrawal()) }
    :gap_is_filled => crew.ann.sign_up(keeping(1, 2))
    :is_closed => office.send(Server.people.set_disabled(reader.id, true))
    :shift_ends => move_clock(until_saturday_ends)
  }
}

test "whatever happens while the relay is slow, it takes just the news that's true" (
  news: News,
  slow_stage: Stage,
  changes: [Change?; 2],
) {
  set_time_limit(5m)
  play(() => {
    crew = spare_mentor()
    qualify(crew.ann, :mentor)
    (reader, address) = reader_of(news, crew)
    use_slow_relay()
    cause(news, crew)
    mails = mail_after_delay(slow_stage, () => {
      for change in changes.filter_map(it => it) { make(change, reader, crew) }
    })

    told = News.all.filter(kind => {
      mails.any(it => it.contains("To: {address}") and it.contains(kind.words))
    })

    expect told.all(kind => is_true(kind, reader))
    expect told.has(news) == is_true(news, reader)
  })
}

// ## Outages

fn wait_until(day: Int, hour: Int) { wait(march(day).start_of_day() + 1h * hour - Clock.now()) }

test "mail from both queues that's saved during an outage is sent once after a restart" {
  play(() => {
    (crew, since) = (spare_mentor(), checkpoint())
    set_peer("smtp", :down)
    for news in [News.asked, News.taken_off] { cause(news, crew) }
    start([])
    set_peer("smtp", :ok)
    wait(1h)
    expect since.outgoing_calls("MAIL")
        .map(it => "{it.header("to")}: {it.body.lines()[0]}")
        .sorted()
      == [
        "ed@example.com: lee asks you to move from lock 4 to locks 1–2. Nothing changes unless you accept.",
        "tess@example.com: The coordinator has taken you off this shift.",
      ]
  })
}

test "mail outlasts a relay that's down for twelve days, but not the end of its shift" {
  (back_on, back_at, count) = each((13, 9, 1), (14, 18, 0))
  play(() => {
    (lee, ed, tess) = (volunteer("lee", [:lead]), volunteer("ed", [:mentor]), volunteer("tess", []))
    lee.sign_up(:lead, day: 14)
    for (name, first, last) in [("ann", 3, 5), ("bo", 6, 6), ("cy", 7, 8), ("di", 9, 9)] {
      volunteer(name, [:keeper]).sign_up(keeping(first, last), day: 14)
    }

    ed.sign_up(keeping(4, 4), day: 14)
    tess.sign_up(:trainee(ed.id), day: 14)
    since = checkpoint()
    set_peer("smtp", :down)
    ask_as(lee, day: 14)
    place = tess.roster(day: 14).mine else panic("she's on it")
    coordinator().client.send(Server.places.withdraw(march(14), Seen.of(place)))

    wait_until(5, 9)
    start([])
    wait_until(back_on, back_at)
    set_peer("smtp", :ok, optional: true)
    wait(1h)
    expect since.outgoing_calls("MAIL").size == 2 * count
    for (name, news) in [("ed", News.asked), ("tess", News.taken_off)] {
      expect since.outgoing_calls("MAIL {name}@").count(it => it.contains(news.words)) == count
    }
  })
}

table Outage | response: PeerResponse {
  down       | :down
  silent     | :stall
  hangs_up   | :drop
  busy       | :status(451)
}

test "however the relay fails and for however long, news is sent once if its shift is to come" (
  news: News,
  outage: Outage,
  hours: u8,
  has_power_cut: Bool,
) {
  set_time_limit(5m)
  play(() => {
    crew = spare_mentor()
    set_peer("smtp", outage.response)
    cause(news, crew)
    wait(1h * Int(hours) + 1m)
    if has_power_cut {
      power_loss()
      start([])
    }

    since = checkpoint()
    set_peer("smtp", :ok, optional: true)
    wait(1h)
    mails = since.outgoing_calls("MAIL {reader_of(news, crew).1}")
    is_to_come = 1h * Int(hours) < until_saturday_ends
    expect mails.map(it => it.contains(news.words)) == if is_to_come { [true] } else { [] }
  })
}

test "mail that the relay refuses for good isn't tried again, and mail that it puts off is" {
  (news, (reply, is_for_good)) =
    (each(News.all), each(("550 5.1.1 no such user", true), ("450 4.2.0 try later", false)))
  play(() => {
    crew = spare_mentor()
    use_slow_relay()
    cause(news, crew)
    expect refusals(reply, most: 2) == if is_for_good { 1 } else { 2 }
  })
}
