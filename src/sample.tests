import test_tabs { css }
import server/scenarios
import ./account { signed_in }
import ./crew { keeping }
import ./main { play }
import ./team { volunteer }

with scenarios

pub fn load_sample() { signed_in("admin").send(Server.sample.load()) }

test "the sample comes and goes without costing a real volunteer their place" {
  play(() => {
    (ann, tia) = (volunteer("ann", [:keeper]), volunteer("tia", []))
    ann.sign_up(keeping(4, 4), day: 2)
    load_sample()
    expect load_sample() fails e and e.message.contains("already here")
    expect ann.roster(day: 2).members.size == 1 and ann.roster().members.size == 6

    ann.sign_up(keeping(1, 2))
    tia.sign_up(:trainee("sample-bea"))
    signed_in("admin").send(Server.sample.remove())
    expect ann.roster().members.map(it => copy it.place) == [keeping(1, 2), Place.waiting]
  })
}

test "the coordinator loads and removes the sample from the list of people" with test_tabs {
  play(() => {
    office = signed_in("admin").open_tab("/people")
    office.click("Load the sample")
    expect office.count(css("tbody tr")) == 14
    office.click("Remove the sample")
    expect office.texts(css("tbody strong")) == ["Coordinator"]
  })
}
