import test_tabs { css }
import server/scenarios { wait }
import ./fixtures { keeping, until_monday_ends }
import ./main { play }
import ./team { signed_in, volunteer }

with scenarios

test "not even a lead can grant a qualification" {
  play(() => {
    (lee, tia) = (volunteer("lee", [:lead]), volunteer("tia", []))
    expect lee.client.send(Server.qualifying.set(tia.id, :keeper, true)) fails e
      and e.kind is :forbidden
    expect lee.client.send(Server.qualifying.set(lee.id, :mentor, true)) fails e
      and e.kind is :forbidden
  })
}

test "losing a qualification frees just the coming places that needed it" {
  play(() => {
    (mo, tia) = (volunteer("mo", [:mentor, :lead]), volunteer("tia", []))
    for day in [1, 6] { mo.sign_up(keeping(3, 5), day) }
    mo.sign_up(:lead, day: 7)
    tia.sign_up(:trainee(mo.id))
    wait(until_monday_ends)
    coordinator = signed_in("admin")

    coordinator.send(Server.qualifying.set(mo.id, :mentor, false))
    expect tia.place() is some(:waiting) and mo.place(day: 7) is some(:lead)
    coordinator.send(Server.qualifying.set(mo.id, :lead, false))
    expect mo.place(day: 7) is none and mo.place() == keeping(3, 5)
    coordinator.send(Server.qualifying.set(mo.id, :keeper, false))
    expect mo.place() is none and mo.place(day: 1) == keeping(3, 5)
  })
}

test "the coordinator qualifies a trainee, and is asked before undoing that" with test_tabs {
  play(() => {
    (tia, office) = (volunteer("tia", []), signed_in("admin").open_tab("/people"))
    office.click("Lead: tia")
    expect office.texts(css(".toggle[aria-pressed=true]")) == ["Keeper", "Lead"]
    for day in [1, 2, 3] { tia.sign_up(:lead, day) }
    office.close()
    wait(until_monday_ends)

    evening = signed_in("admin").open_tab("/people")
    expect evening.texts(css("tbody tr"))[1] == "tia tia@example.com Volunteer Keeper Mentor Lead 2"
    evening.click("Keeper: tia")
    expect tia.place(day: 2) is some(:lead)
    evening.click("Remove it")
    expect tia.place(day: 2) is none and evening.count(css(".toggle[aria-pressed=true]")) == 0
  })
}
