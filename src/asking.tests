import test_tabs { css }
import server/scenarios { move_clock, wait }
import ./account { signed_in }
import ./crew { keeping }
import ./main { play }
import ./planning { keeper, shown_plan, spare_mentor, SpareMentor }
import ./sample { load_sample }
import ./staying { stay }
import ./team { saturday, volunteer, Actor }
import ./places

with scenarios

pub fn coordinator() -> Actor { Actor { id: "", client: signed_in("admin") } }

// The call that this person's page would make now.
pub fn asking_by(asker: Actor) -> calls.ExportCall<Int> {
  Server.asking.ask(saturday, Seen.of(asker.roster().plan))
}

pub fn ask_as(asker: Actor) -> ignorable Int { asker.client.send(asking_by(asker)) }

test "the lead or a coordinator asks, which moves nobody and asks nobody twice" with test_tabs {
  play(() => {
    SpareMentor { lee, ann, ed, .. } = spare_mentor()
    expect not ann.open().is_visible("Ask them to move")
    expect ask_as(ann) fails e and e.kind is :forbidden

    (tab, office) = (lee.open(), coordinator().open())
    tab.click("Ask them to move")
    expect tab.is_visible("You've asked 1 keeper to move.")
    office.click("Ask them to move")
    expect office.is_visible("They had been asked already.")
    expect shown_plan(ann.open())[1..] == ["ed from lock 4 to locks 1–2, with tess Asked"]
    expect ed.place() == keeping(4, 4)
  })
}

test "samples are never asked" with test_tabs {
  play(() => {
    load_sample()
    tab = coordinator().open()
    expect tab.is_visible("There's nobody to ask, since samples can't answer.")
    expect ask_as(coordinator()) fails e and e.message == "There's nobody to ask."

    gwen = coordinator().roster().members.last() else panic("she signed up last")
    coordinator().client.send(Server.places.withdraw(saturday, Seen.of(gwen)))
    ann = keeper("ann", 6, 6)
    expect ask_as(coordinator()) == 1 and ann.roster().asked_ids == [copy ann.id]
  })
}

test "asking is refused from a page that shows another plan, and a new plan asks nobody" {
  play(() => {
    SpareMentor { lee, ann, ed, .. } = spare_mentor()
    stale = asking_by(lee)
    ask_as(lee)
    ann.client.send(ann.withdrawal())
    expect lee.client.send(stale) fails e and e.message.contains("the plan has changed")
    expect lee.roster().plan?.moves.size == 1 and lee.roster().asked_ids.is_empty()
  })
}

type Interruption = newcomer | staying_put | shift_ends

test "a request that has ended doesn't come back with its move" {
  interruption = each(Interruption.all)
  play(() => {
    SpareMentor { lee, ed, .. } = spare_mentor()
    ask_as(lee)
    plan = lee.roster().plan
    match interruption {
      :newcomer => {
        flo = keeper("flo", 1, 2)
        flo.client.send(flo.withdrawal())
      }
      :staying_put => for is_staying in [true, false] { stay(ed, is_staying) }
      :shift_ends => {
        move_clock(128h)
        wait(5s)
        move_clock(-1h)
      }
    }

    expect lee.roster().plan == plan and lee.roster().asked_ids.is_empty()
    expect ask_as(lee) == 1
  })
}

test "among equal plans, the one that has been asked for stays" {
  play(() => {
    (ann, bo) = (keeper("ann", 9, 9), keeper("bo", 8, 9))
    (cy, di) = (keeper("cy", 1, 2), keeper("di", 1, 2))
    for it in [copy ann, bo, copy cy] { stay(it) }
    ask_as(coordinator())
    asked_for = di.roster().plan
    stay(cy, false)
    expect di.roster().plan == asked_for and di.roster().asked_ids == [copy di.id]
  })
}
