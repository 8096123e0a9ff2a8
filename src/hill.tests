import test_tabs { css, BrowserTab }
import server/scenarios
import ../share/flight { locks }
import ./main { play }
import ./team { leaderless, load_sample, signed_in }

with scenarios

fn written_over(tab: BrowserTab, run: Str) -> List<Text> {
  tab.texts(css("[data-run='{run}'] .wide"))
}

fn drained_chambers(tab: BrowserTab) -> List<Int> {
  locks.filter(lock => tab.count(css(".chamber.bare[data-lock='{lock}']")) == 1).map(it => Int(it))
}

test "the hill has each name over its locks, the walks, and a boat below the gap" with test_tabs {
  play(() => {
    load_sample()
    tab = signed_in("admin").open_tab("/")
    expect tab.texts(css(".lead strong")) == ["Marjorie Oakes"] and tab.count(css(".slot")) == 5
    expect written_over(tab, "Locks 1–2") == ["Colin Tranter"]
    expect written_over(tab, "Locks 3–5") == ["Alun Pryce", "with Jun Takeda"]
    expect written_over(tab, "Locks 5–6") == ["Edie Marsh"]
    expect written_over(tab, "Locks 7–8") == ["Keeper wanted"]
    expect written_over(tab, "Lock 9") == ["Ivor Bell"]
    expect tab.texts(css(".walk")) == [6, 8, 2, 1, 2, 9, 4, 3].map(it => "{it} min")
    expect drained_chambers(tab) == [7, 8] and tab.attribute(css(".boat"), "data-pound") == "6"

    tab.click("The day after")
    expect drained_chambers(tab).is_empty() and tab.attribute(css(".boat"), "data-pound") == "9"
    tab.click("The day after")
    expect tab.texts(css(".lead strong")) == ["Lead wanted"]
  })
}

test "on a phone, the hill has initials, and the names are listed under it" with test_tabs {
  play(() => {
    load_sample()
    tab = signed_in("admin").open_tab("/")
    tab.resize(390, 800)
    expect tab.texts(css(".slot .compact")) == ["CT", "AP", "EM", "?", "IB"]
    expect tab.texts(css(".keepers"))[4..7]
      == ["Alun Pryce (with Jun Takeda) and Edie Marsh", "Edie Marsh", "No keeper"]
  })
}

test "a name is laid over its own chambers" with test_tabs {
  play(() => {
    load_sample()
    tab = signed_in("admin").open_tab("/")

    // Locks 3 and 5 are 374 and 597 along a drawing of 1,200, and a name reaches 52 past each.
    style = tab.attribute(css("[data-run='Locks 3–5']"), "style") else ""
    expect style.contains("left: 26.83") and style.contains("width: 27.25%")
    expect tab.attribute(css(".chamber[data-lock='3']"), "transform") == "translate(374 300)"
  })
}

test "the hill marks where each mover would go, by the move's number" with test_tabs {
  play(() => {
    load_sample()
    tab = signed_in("admin").open_tab("/?day=2027-03-06")
    marks = ["Locks 1–2", "Lock 7", "Locks 8–9"].map(run => {
      tab.texts(css("[data-to='{run}'] b, [data-to='{run}'] .wide")).join(" ")
    })

    expect marks == ["1 Colin Tranter", "2 Edie Marsh", "3 Gwen Lister"]
    expect tab.count(css(".mover")) == 3
    tab.click("The day before")
    expect tab.count(css(".mover")) == 0
  })
}

test "a move to the lead is marked beside the flag" with test_tabs {
  play(() => {
    tab = leaderless().0.open()
    expect tab.texts(css(".mark b, .mark .wide")) == ["1", "ann"]
    expect tab.texts(css(".lead .mover b, .lead .mover .wide")) == ["2", "bo"]
  })
}
