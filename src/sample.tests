import calls { Seen }
import test_tabs { css, BrowserTab }
import server/scenarios
import ./account { signed_in }
import ./crew { keeping }
import ./main { play }
import ./places
import ./team { volunteer }

with scenarios

pub fn load_sample() { signed_in("admin").send(Server.sample.load()) }

test "the sample comes and goes without costing a real volunteer their place" {
  play(() => {
    (ann, tia) = (volunteer("ann", [:keeper]), volunteer("tia", []))
    ann.sign_up(keeping(4, 4), day: 2)
    load_sample()
    expect load_sample() fails e and e.message.contains("already here")
    expect ann.roster(day: 2).members.size == 1 and ann.roster().members.size == 6

    ann.sign_up(keeping(1, 2))
    tia.sign_up(:trainee("sample-bea"))
    signed_in("admin").send(Server.sample.remove())
    expect ann.roster().members.map(it => copy it.place) == [keeping(1, 2), Place.waiting]
  })
}

test "the coordinator loads and removes the sample from the list of people" with test_tabs {
  play(() => {
    office = signed_in("admin").open_tab("/people")
    office.click("Load the sample")
    expect office.count(css("tbody tr")) == 14
    office.click("Remove the sample")
    expect office.texts(css("tbody strong")) == ["Coordinator"]
  })
}

fn warnings(tab: BrowserTab) -> List<Text> { tab.texts(css(".headline .sample-warning")) }

test "a day with sample volunteers says so, until they're removed" with test_tabs {
  play(() => {
    ann = volunteer("ann", [:keeper])
    ann.sign_up(keeping(4, 4), day: 3)
    load_sample()
    tab = ann.open(day: 2)
    expect tab.texts(css(".verdict")) == ["Covered"]
    expect warnings(tab) == ["7 of these volunteers are samples, and won't come."]
    expect tab.texts(css("[title='Tuesday 2 March'] .sample")) == ["Sample"]
    expect tab.count(css(".miniature .sample")) == 13

    tab.click("Lock 9, Summit")
    tab.click("Claim lock 9")
    expect warnings(tab) == ["7 of these volunteers are samples, and won't come."]
    expect tab.count(css(".crew li")) == 7 and tab.count(css(".crew li"), showing: "Sample") == 6
    expect tab.texts(css(".training li")) == ["Nia Campbell Sample Training with Bea Okafor"]

    tab.click("The day after")
    expect warnings(tab).is_empty() and tab.count(css("[title='Wednesday 3 March'] .sample")) == 0
    signed_in("admin").send(Server.sample.remove())
    tab.visit("/?day=2027-03-02")
    expect warnings(tab).is_empty() and not tab.has_text(css("main"), "Sample")
  })
}

test "my shifts warns of samples too, even of one" with test_tabs {
  play(() => {
    (ann, coordinator) = (volunteer("ann", [:keeper]), signed_in("admin"))
    load_sample()
    ann.sign_up(keeping(9, 9), day: 3)
    wednesday = ann.roster(day: 3)
    coordinator.send(Server.places.withdraw(wednesday.day, Seen.of(wednesday.members[0])))
    expect ann.client.open_tab("/mine").texts(css(".booked .sample-warning"))
      == ["1 of these volunteers is a sample, and won't come."]
  })
}
