// Shifts that end, and then reopen because the server's clock is set back. By then, some of their
// people may have left or lost a qualification.
import calls { Edit, Seen }
import server/scenarios { move_clock }
import ./account { signed_in }
import ./crew { keeping }
import ./main { play }
import ./people
import ./places
import ./qualifying
import ./team { volunteer }

with scenarios

test "the roster still takes changes when a shift reopens with two people who have gone" {
  is_closing = each(true, false)
  play(() => {
    (ann, bo, cy) =
      (volunteer("ann", [:keeper]), volunteer("bo", [:keeper]), volunteer("cy", [:keeper]))
    for leaver in [copy ann, copy bo] { leaver.sign_up(keeping(1, 2), day: 1) }
    move_clock(8h)
    for id in [copy ann.id, copy bo.id] {
      signed_in("admin").send(
        if is_closing {
          Server.people.set_disabled(id, true)
        } else {
          Server.qualifying.set(id, :keeper, false)
        }
      )
    }

    move_clock(-1h)
    today = cy.roster(day: 1)
    expect today.timing is :open and today.members.size == 2

    _ = cy.client.send(Server.account.rename(Edit.of("cy", "Cy")))
    cy.sign_up(keeping(3, 5), day: 1)
    for member in today.members {
      signed_in("admin").send(Server.places.withdraw(today.day, Seen.of(member)))
    }

    expect cy.roster(day: 1).members.map(it => copy it.name) == ["Cy"]
  })
}
