import test_tabs { css }
import server/scenarios { wait }
import ./main { play }
import ./team { load_sample, signed_in }

with scenarios

test "the headline names each shift's gap" with test_tabs {
  play(() => {
    tab = signed_in("admin").open_tab("/")
    expect tab.texts(css("h1")) == ["No lead, and no keeper at any lock"]
    expect tab.is_visible("Nobody has signed up yet. It would take 6 more to complete the flight.")

    load_sample()
    wait(5s)
    expect tab.is_visible("Monday 1 March, 9 am to 5 pm")
    expect tab.is_visible("7 volunteers have signed up. One more would complete the flight.")
    var headlines = List<Text>()
    for _ in 1..=5 {
      headlines.push(tab.texts(css(".verdict, h1")).join(": "))
      tab.click("The day after")
    }

    expect headlines == [
      "Not covered: No keeper at locks 7–8",
      "Covered: Help for boats all the way through",
      "Not covered: No lead, and no keeper at locks 3 and 7–9",
      "Not covered: Every lock kept, but nobody in charge",
      "Not covered: No keeper at locks 1–2",
    ]
    expect tab.texts(css(".standfirst")) == [
      "6 volunteers have signed up, but every keeper is by the café. It would take 3 more to complete the flight.",
    ]
  })
}

test "a shift outside the fortnight says why it's closed" with test_tabs {
  play(() => {
    tab = signed_in("admin").open_tab("/?day=2027-02-28")
    expect tab.has_text(css(".standfirst"), "This shift has ended.")
    tab.visit("/?day=9999-12-31")
    expect tab.is_visible("This shift opens for sign-ups a fortnight ahead.")
  })
}

test "a headline never parts the numbers of a stretch" with test_tabs {
  play(() => {
    load_sample()
    tab = signed_in("admin").open_tab("/?day=2027-03-06")
    expect tab.texts(css("h1 .unbroken")) == ["locks 1–2", "7–9"]
  })
}
