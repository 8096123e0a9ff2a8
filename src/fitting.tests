// That the page's words fit, from a narrow phone up. These run in Chromium.
import calls { Edit }
import test_tabs { css, BrowserTab }
import server/scenarios
import ./asker_phone { save_number }
import ./asking { coordinator }
import ./crew { keeping }
import ./main { play }
import ./planning { keeper, trainee_of }
import ./sample { load_sample }
import ./team { volunteer, Actor }
import ./account

with scenarios

fn rename(actor: Actor, name: Str) {
  saved = actor.client.send(Server.account.me()).name
  _ = actor.client.send(Server.account.rename(Edit.of(saved, name)))
}

// Whether this part of the page, and everything in it, is wide enough for what it holds.
fn fits(tab: BrowserTab, part: Str) -> Bool {
  not tab.overflows_horizontally(css("html, {part}, {part} *"))
}

test "my shifts and the crew list show every lock, name and number" with test_tabs {
  play(() => {
    (ann, _) = (keeper("ann", 3, 5), keeper("cy", 7, 8))
    rename(ann, "Ann Price")
    rename(trainee_of(ann), "Tess Moore")
    save_number(ann, "07700 900123")
    (mine, office) = (ann.client.open_tab("/mine"), coordinator().open())
    for width in [320, 360, 1280] {
      for tab in [mine, office] { tab.resize(width, 800) }
      expect mine.texts(css(".booked small")) == ["No lead, and no keeper at locks 1–2, 6 and 9"]
      expect office.texts(css(".crew li"))[0]
        == "Ann Price Keeping locks 3–5, with Tess Moore 07700 900123 Take off"
      expect fits(mine, ".booked") and fits(office, ".crew")
    }
  })
}

test "a long name doesn't make Account scroll sideways" with test_tabs {
  play(() => {
    cy = volunteer("cy", [:keeper])
    rename(cy, "Venkatanarasimharajuvaripeta")
    tab = cy.client.open_tab("/account")
    for width in [320, 375] {
      tab.resize(width, 800)
      expect fits(tab, "h1")
    }
  })
}

test "on a narrow phone, each day of the strip has all of its words inside it" with test_tabs {
  play(() => {
    load_sample()
    tab = keeper("ann", 9, 9).open()
    tab.resize(320, 800)
    expect tab.texts(css("[title='Monday 1 March'] .need")) == ["1 more: locks 7–8"]
    expect tab.texts(css("[title='Saturday 6 March'] .you")) == ["You"]
    expect fits(tab, ".miniature")
  })
}
