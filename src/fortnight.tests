import test_tabs { css }
import server/scenarios { becomes_true, wait }
import ./fixtures { keeping }
import ./main { play }
import ./team { load_sample, signed_in, volunteer }

with scenarios

test "the strip points out where one more person would complete the flight" with test_tabs {
  play(() => {
    load_sample()
    tab = volunteer("ann", [:keeper]).open(day: 1)
    week: List<Text> = [
      "1 more: locks 7–8",
      "Covered",
      "Needs 4",
      "1 more: a lead",
      "1 more: locks 1–2",
      "Needs 3",
      "Covered",
    ]
    expect tab.texts(css(".need")) == week + week
    expect tab.texts(css(".day"))[..3] == ["Today", "Tue 2", "Wed 3"]
    expect tab.is_visible("4 of 14 covered, and 6 just one person short")

    wednesday = "[title='Wednesday 3 March']"
    expect locks.filter(it => tab.count(css("{wednesday} .missing[data-lock='{it}']")) > 0)
      == [3, 7, 8, 9]
    expect tab.count(css("{wednesday} .flag.missing")) == 1 and tab.count(css(".flag.missing")) == 4
    expect tab.count(css("[title='Saturday 6 March'] circle")) == 7

    tab.click(css("[title='Friday 5 March']"))
    tab.click("Keeper wanted: Claim locks 1–2")
    expect tab.is_visible("5 of 14 covered, and 5 just one person short")
    expect tab.texts(css("[aria-current=date] .you")) == ["You"] and tab.count(css(".you")) == 1
  })
}

test "a page that's left open moves on when the day's shift ends" with test_tabs {
  play(() => {
    wait(7h + 58m)
    tab = signed_in("admin").open_tab("/")
    expect tab.is_visible("Today")
    expect becomes_true(4m, () => tab.is_visible("Tuesday 2 March, 9 am to 5 pm"))
    expect tab.is_visible("Mon 15") and not tab.is_visible("Today")
  })
}

test "my shifts lists my places, and the other days that are one short" with test_tabs {
  play(() => {
    ann = volunteer("ann", [:lead])
    tab = ann.client.open_tab("/mine")
    expect tab.count(css(".empty")) == 2
    load_sample()
    ann.sign_up(keeping(7, 7), day: 1)
    ann.sign_up(:lead, day: 11)
    tab.reload()
    expect tab.texts(css(".booked a, .booked p, .booked small")) == [
      "Monday 1 March",
      "Keeping lock 7",
      "No keeper at lock 8",
      "7 of these volunteers are samples, and won't come.",
      "Thursday 11 March",
      "Leading the shift",
      "Help for boats all the way through",
      "5 of these volunteers are samples, and won't come.",
    ]
    expect tab.texts(css(".one-short a"))
      == ["Thursday 4 March", "Friday 5 March", "Monday 8 March", "Friday 12 March"]
  })
}
