import test_tabs { css, BrowserTab }
import server/scenarios { kill, move_clock, start, wait }
import ./fixtures { keeping, saturday, until_saturday_ends }
import ./main { play }
import ./team { keeper, leader, qualify, shown_plan, signed_in, stay, trainee_of }

with scenarios

fn marked(tab: BrowserTab) -> List<Text> {
  tab.texts(css(".crew li")).filter(it => it.contains("Staying put")).map(it => Text(it.cut(' ').0))
}

test "the plan is worked out afresh without whoever would rather stay" with test_tabs {
  play(() => {
    (lee, _, bo) = (leader(), keeper("ann", 3, 5), keeper("bo", 6, 6))
    (_, _, ed) = (keeper("cy", 7, 8), keeper("di", 9, 9), keeper("ed", 3, 4))
    (tab, bos_tab) = (ed.open(), bo.open())
    expect shown_plan(tab)[1..] == ["ed from locks 3–4 to locks 1–2"]
    tab.click("I'd rather stay")
    expect marked(tab) == ["ed"]
    expect shown_plan(tab)[1..]
      == ["ann from locks 3–5 to locks 4–6", "bo from lock 6 to locks 1–2"]

    bos_tab.click("I'd rather stay")
    expect marked(bos_tab) == ["ed", "bo"] and shown_plan(bos_tab).is_empty()
    expect not lee.open().is_visible("I'd rather stay")
    expect signed_in("admin")
        .send(Server.staying.set(saturday, Run { first: 6, last: 6 }, false)) fails e
      and e.message == "You aren't keeping lock 6 on this shift."

    tab.click("I could move after all")
    expect marked(tab) == ["bo"] and shown_plan(tab)[1..] == ["ed from locks 3–4 to locks 1–2"]
    bo.sign_up(keeping(5, 6))
    wait(5s)
    expect marked(tab).is_empty()
  })
}

type Loss = moves | withdraws | is_taken_off | is_unqualified

test "staying put ends with the place, and doesn't come back with it" {
  loss = each(Loss.all)
  play(() => {
    ed = keeper("ed", 4, 4)
    stay(ed)
    match loss {
      :moves => ed.sign_up(keeping(4, 5))
      :withdraws => ed.client.send(ed.withdrawal())
      :is_taken_off => signed_in("admin").send(ed.withdrawal())
      :is_unqualified => for is_held in [false, true] { qualify(ed, :keeper, is_held) }
    }

    ed.sign_up(keeping(4, 4))
    expect ed.roster().staying_ids.is_empty()
  })
}

test "staying put is for one shift, and outlasts a trainee's coming, a restart and the shift" {
  play(() => {
    ed = keeper("ed", 4, 4)
    stay(ed)
    ed.sign_up(keeping(4, 4), day: 7)
    expect ed.roster(day: 7).staying_ids.is_empty()
    ed.sign_up(keeping(5, 5), day: 7)
    _ = trainee_of(ed)
    kill()
    start([])
    expect ed.roster().staying_ids == [copy ed.id]

    move_clock(until_saturday_ends)
    expect stay(ed, false) fails e and e.message.contains("has ended")
    expect ed.roster().staying_ids == [copy ed.id]
  })
}
