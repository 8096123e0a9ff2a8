import calls { Seen }
import test_tabs { css, BrowserTab }
import server/scenarios { move_clock }
import ./fixtures { keeping, until_monday_ends }
import ./fortnight
import ./main { play }
import ./places
import ./roster
import ./team { coordinator, load_sample, signed_in, volunteer, Actor }

with scenarios

test "the sample comes and goes without costing a real volunteer their place" {
  play(() => {
    (ann, tia) = (volunteer("ann", [:keeper]), volunteer("tia", []))
    ann.sign_up(keeping(4, 4), day: 2)
    load_sample()
    expect load_sample() fails e and e.message.contains("already here")
    expect ann.roster(day: 2).members.size == 1 and ann.roster().members.size == 6

    ann.sign_up(keeping(1, 2))
    tia.sign_up(:trainee("sample-bea"))
    signed_in("admin").send(Server.sample.remove())
    expect ann.roster().members.map(it => copy it.place) == [keeping(1, 2), Place.waiting]
  })
}

test "the coordinator loads and removes the sample from the list of people" with test_tabs {
  play(() => {
    office = signed_in("admin").open_tab("/people")
    office.click("Load the sample")
    expect office.count(css("tbody tr")) == 14
    office.click("Remove the sample")
    expect office.texts(css("tbody strong")) == ["Coordinator"]
  })
}

fn warnings(tab: BrowserTab) -> List<Text> { tab.texts(css(".headline .sample-warning")) }

test "a day with sample volunteers says so, until they're removed" with test_tabs {
  play(() => {
    ann = volunteer("ann", [:keeper])
    ann.sign_up(keeping(4, 4), day: 3)
    load_sample()
    tab = ann.open(day: 2)
    expect tab.texts(css(".verdict")) == ["Covered"]
    expect warnings(tab) == ["7 of these volunteers are samples, and won't come."]
    expect tab.texts(css("[title='Tuesday 2 March'] .sample")) == ["Sample"]
    expect tab.count(css(".miniature .sample")) == 13

    tab.click("Lock 9, Summit")
    tab.click("Claim lock 9")
    expect warnings(tab) == ["7 of these volunteers are samples, and won't come."]
    expect tab.count(css(".crew li")) == 7 and tab.count(css(".crew li"), showing: "Sample") == 6
    expect tab.texts(css(".training li")) == ["Nia Campbell Sample Training with Bea Okafor"]

    tab.click("The day after")
    expect warnings(tab).is_empty() and tab.count(css("[title='Wednesday 3 March'] .sample")) == 0
    signed_in("admin").send(Server.sample.remove())
    tab.visit("/?day=2027-03-02")
    expect warnings(tab).is_empty() and not tab.has_text(css("main"), "Sample")
  })
}

test "a shift that has ended keeps the sample's places, but not their names" with test_tabs {
  play(() => {
    load_sample()
    move_clock(until_monday_ends)
    signed_in("admin").send(Server.sample.remove())
    tab = coordinator().open(day: 1)
    expect tab.texts(css("h1, .standfirst"))
      == ["No keeper at locks 7–8", "This shift has ended. 7 volunteers were signed up."]
    expect warnings(tab).is_empty()
    expect tab.texts(css(".crew .name")) == List.filled(5, Text("Sample volunteer"))
    expect tab.texts(css(".crew small")).has("Keeping locks 3–5, with Sample volunteer")
  })
}

test "my shifts warns of samples too, even of one" with test_tabs {
  play(() => {
    (ann, coordinator) = (volunteer("ann", [:keeper]), signed_in("admin"))
    load_sample()
    ann.sign_up(keeping(9, 9), day: 3)
    wednesday = ann.roster(day: 3)
    coordinator.send(Server.places.withdraw(wednesday.day, Seen.of(wednesday.members[0])))
    expect ann.client.open_tab("/mine").texts(css(".booked .sample-warning"))
      == ["1 of these volunteers is a sample, and won't come."]
  })
}

test "a sample mentor is marked beside the button to join her, and a real one isn't"
    with test_tabs {
  play(() => {
    load_sample()
    volunteer("mo", [:mentor]).sign_up(keeping(9, 9))
    expect volunteer("tess", []).open().texts(css(".training li")) == [
      "Bea Okafor can take a trainee Sample Keeping locks 3–4 Join",
      "mo can take a trainee Keeping lock 9 Join",
    ]
  })
}

test "on every day, each row that's about a volunteer is marked just if they're a sample"
    with test_tabs {
  play(() => {
    load_sample()
    (mo, tess) = (volunteer("mo", [:mentor]), volunteer("tess", []))
    for day in 1..=14 {
      if mo.roster(day).offers.last() is some(place) { mo.sign_up(place, day) }
      (tab, members) = (tess.open(day), tess.roster(day).members)
      for row in tab.texts(css(".columns li, .plan ol li")) {
        about = members.first_where(it => row.starts_with(it.name)) else panic("it names nobody")
        expect row.contains("Sample") == (about.id != mo.id)
      }

      tab.close()
    }
  })
}

type Day = Int where 1 <= it <= 3
type Step = loads | removes | signs_up(Day) | takes_off(Day, u8) | day_passes | clock_goes_back

fn take_step(ann: Actor, step: Step) {
  coordinator = signed_in("admin")
  match step {
    :loads => {
      coordinator.send(Server.sample.remove())
      load_sample()
    }
    :removes => coordinator.send(Server.sample.remove())
    :signs_up(day) => if ann.roster(day).offers.first() is some(place) { ann.sign_up(place, day) }
    :takes_off(day, pick) => {
      shift = ann.roster(day)
      if shift.timing is not :open or shift.members.is_empty() { return }
      member = shift.members[Int(pick) % shift.members.size]
      coordinator.send(Server.places.withdraw(shift.day, Seen.of(member)))
    }
    :day_passes => move_clock(24h)
    :clock_goes_back => move_clock(-24h)
  }
}

// The coordinator is on no shift, so anyone but Ann is a sample.
fn samples_on(ann: Actor, day: Int) -> Int {
  shift = ann.roster(day)
  if shift.timing is :ended { 0 } else { shift.members.count(it => it.id != ann.id) }
}

fn numbers_in(shown_warnings: [Text]) -> List<Int> {
  shown_warnings.filter_map(it => it.cut(' ').0.to_int())
}

test "wherever a coming shift is shown, it owns up to just the samples that are on it" (
  before_loading: Step,
  steps: [Step; 4],
  day: Day,
) with test_tabs {
  set_time_limit(5m)
  play(() => {
    ann = volunteer("ann", [:keeper])
    for step in [before_loading, :loads] { take_step(ann, step) }
    for step in steps { take_step(ann, step) }

    (tab, count) = (ann.open(day), samples_on(ann, day))
    expect numbers_in(warnings(tab)) == [count].filter(it => it > 0)
    expect tab.count(css(".columns .name + .sample")) == count

    outlooks = ann.client.send(Server.fortnight.outlooks())
    counts = Map.of(
      outlooks,
      it => (
        it.day,
        ann.client.send(Server.roster.shift(it.day)).members.count(member => member.id != ann.id),
      ),
    )
    expect tab.texts(css(".miniature")).map(it => it.contains("Sample"))
      == counts.values().map(it => it > 0)

    tab.click("My shifts")
    listed = outlooks.filter(it => it.mine is not none)
      + outlooks.filter(it => it.mine is none and it.cover.people_needed == 1)
    expect numbers_in(tab.texts(css(".sample-warning")))
      == listed.filter_map(it => counts.get(it.day)).filter(it => it > 0)
  })
}
