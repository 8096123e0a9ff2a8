// That the page's words fit, from a narrow phone up. These run in Chromium.
import test_tabs { css, BrowserTab }
import server/scenarios
import ../share/flight { lock_name, runs }
import ../share/place { Place }
import ./main { play }
import ./people
import ./team {
  asking_by, coordinator, keeper, load_sample, rename, save_number, trainee_of, volunteer,
}

with scenarios

// Whether this part of the page, and everything in it, is wide enough for what it holds.
fn fits(tab: BrowserTab, part: Str) -> Bool {
  not tab.overflows_horizontally(css("html, {part}, {part} *"))
}

test "my shifts and the crew list show every lock, name and number" with test_tabs {
  play(() => {
    (ann, _) = (keeper("ann", 3, 5), keeper("cy", 7, 8))
    rename(ann, "Ann Price")
    rename(trainee_of(ann), "Tess Moore")
    save_number(ann, "07700 900123")
    (mine, office) = (ann.client.open_tab("/mine"), coordinator().open())
    for width in [320, 360, 1280] {
      for tab in [mine, office] { tab.resize(width, 800) }
      expect mine.texts(css(".booked small")) == ["No lead, and no keeper at locks 1–2, 6 and 9"]
      expect office.texts(css(".crew li"))[0]
        == "Ann Price Keeping locks 3–5, with Tess Moore 07700 900123 Take off"
      expect fits(mine, ".booked") and fits(office, ".crew")
    }
  })
}

test "a long name doesn't make Account scroll sideways" with test_tabs {
  play(() => {
    cy = volunteer("cy", [:keeper])
    rename(cy, "Venkatanarasimharajuvaripeta")
    tab = cy.client.open_tab("/account")
    for width in [320, 375] {
      tab.resize(width, 800)
      expect fits(tab, "h1")
    }
  })
}

test "on a narrow phone, each day of the strip has all of its words inside it" with test_tabs {
  play(() => {
    load_sample()
    tab = keeper("ann", 9, 9).open()
    tab.resize(320, 800)
    expect tab.texts(css("[title='Monday 1 March'] .need")) == ["1 more: locks 7–8"]
    expect tab.texts(css("[title='Saturday 6 March'] .you")) == ["You"]
    expect fits(tab, ".miniature")
  })
}

// What may hold more than it shows: a field, the drawings, and a name on the hill or in the
// header.
const exempt: Str =
  "input, svg, svg *, .sr-only, .slot p.tag:not(.wanted) *, .mover span, .own-name"

// A line may end after a dash, unless it's joined to what follows or in something that doesn't
// wrap.
fn has_whole_runs(tab: BrowserTab) -> Bool {
  unwrapped = tab.texts(css("main .unbroken, main button:not(:has(.unbroken))"))
  loose_dashes(tab.texts(css("main"))) == loose_dashes(unwrapped)
}

fn loose_dashes(texts: [Text]) -> Int {
  texts.join(" ").replace("–\u{2060}", "").split_text("–").list().size - 1
}

fn check_screen(tab: BrowserTab, widths: [Int]) {
  var too_narrow = List<Int>()
  for width in widths {
    tab.resize(width, 800)
    if tab.overflows_horizontally(css("html, .shell *:not({exempt})")) { too_narrow.push(width) }
  }

  expect too_narrow == []
  expect has_whole_runs(tab)
}

// Ann keeps each run in turn, and is a coordinator, who is shown the most. The fixed widths are the
// narrowest of each layout.
test "whoever is where, no screen cuts off a lock number or scrolls sideways" with test_tabs {
  set_time_limit(5m)
  turn = each(0..runs.size)
  (places, name_size) = ([0, 4, 9].map(it => (turn + it) % runs.size), [1, 28, 99][turn % 3])
  widths: [Int] = [320, 368, 608, 768, 1024, 1216, 330 + 70 * turn]
  play(() => {
    crew = ["ann", "bo", "cy"].map(name => volunteer(name, [:mentor, :lead]))
    for i, it in crew {
      place = Place.keeper(runs[places[i]])
      if it.roster().offers.has(place) { it.sign_up(place) }
      rename(it, "{"W".repeat(name_size)}{i}")
      save_number(it, "+44000000000007700900789")
    }

    (ann, office) = (copy crew[0], coordinator())

    // "Jock" mustn't be kept with the next word, as "lock" is.
    rename(trainee_of(ann), "Jock {"M".repeat(name_size)}".first_bytes(100))
    office.client.send(Server.people.set_role(ann.id, :coordinator))
    if ann.roster().plan is not none { _ = office.client.send(asking_by(office)) }
    load_sample()

    tab = ann.open()
    check_screen(tab, widths)
    lock = runs[places[0]].first
    tab.click("Lock {lock}, {lock_name(lock)}")
    check_screen(tab, widths)
    tab.visit("/mine")
    check_screen(tab, widths)
    tab.visit("/account")
    check_screen(tab, widths)
  })
}

test "a waiting trainee's screens fit at every width" with test_tabs {
  set_time_limit(5m)
  play(() => {
    load_sample()
    tess = volunteer("tess", [])
    tess.sign_up(:waiting, day: 1)
    var widths = List<Int>()
    for width in 320..=1280 by 16 { widths.push(width) }
    for path in ["/", "/mine"] { check_screen(tess.client.open_tab(path), widths) }
  })
}
