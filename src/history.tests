import test_tabs { css }
import server/scenarios
import ../share/plans { biscuit, bone, chew }
import ./account { joined }
import ./main { play }
import ./meals
import ./pets
import ./scenes { Home, a_week_on, dog, home_with_rex, set_clock }

with scenarios

// On the 1st Rex has breakfast, and goes a scoop over on treats. Nothing is logged on the 2nd. On
// the 3rd he has a biscuit and breakfast, his lunch is only claimed, and his dinner is missed.
fn three_days() -> Home {
  home = home_with_rex()
  bo = home.add("Bo")
  home.feed(bo, "Breakfast")
  for kind in [bone, chew] { _ = home.log_treat(home.ann, kind) }
  set_clock("08:00", day: 3)
  _ = home.log_treat(bo, biscuit)
  home.feed(bo, "Breakfast")
  set_clock("13:00", day: 3)
  home.ann.send(Server.meals.claim_meal(home.meal("Lunch")))
  set_clock("05:00", day: 4)
  home
}

test "the history lists each day, and what each person gave" with test_tabs {
  play(() => {
    tab = three_days().ann.open_tab("/history")
    expect tab.texts(css("tbody td")).chunks(4).map(cells => cells.join("|")) == [
      "Thu, Mar 4|0|0|",
      "Wed, Mar 3|1|⅛|Lunch not confirmed, Dinner missed",
      "Tue, Mar 2|0|0|Nothing logged",
      "Mon, Mar 1|1|3|1 over",
    ]
    expect tab.texts(css(".tallies div span")) == ["Bo", "Ann"]
    expect tab.texts(css(".tallies small"))
      == ["2 meals, 1 treat worth ⅛ scoop", "0 meals, 2 treats worth 3 scoops"]

    tab.click("Show Mar 3")
    expect tab.texts(css(".meals small"))
      == ["Fed by Bo at 8:00 AM", "Claimed by you at 1:00 PM", "Missed"]
    expect tab.is_visible("Undo Breakfast")
    tab.click("Show Mar 1")
    expect tab.count(css(".list button")) == 0
  })
}

test "a claim is shown in the history, but only the board has its buttons" with test_tabs {
  play(() => {
    tab = a_week_on("10:30").ann.open_tab("/")
    tab.click("Claim Breakfast late")
    expect tab.texts(css(".banner button")) == ["I served 1 scoop", "Give it back"]
    tab.click("History")
    expect tab.texts(css(".meals li:first-child small")) == ["Claimed by you at 10:30 AM"]
    expect tab.count(css(".meals li:first-child button")) == 0
  })
}

test "a day's notes are shown whole, in a window of any width" with test_tabs {
  set_time_limit(2m)
  play(() => {
    (home, last) = (home_with_rex(), each("Dinner", "W".repeat(40)))
    home.change_plan(plan => { plan.mealtimes[0].name = last })
    set_clock("21:00")
    tab = home.ann.open_tab("/history")
    expect tab.texts(css("tbody td"))[3] == "Breakfast missed, Lunch missed, {last} missed"
    for width in [360, 600, 900, 1200, 1600] {
      tab.resize(width, 900)
      expect not tab.overflows_horizontally(css(".days, .days :is(div, table, td)"))
    }
  })
}

test "the chart's bars are to scale, up to the largest day's four scoops" with test_tabs {
  play(() => {
    tab = three_days().ann.open_tab("/history")
    expect tab.texts(css(".chart .total")) == ["4", "–", "1⅛", "0"]
    styles = ["fill-meals", "fill-treats", "limit"].map(part => {
      tab.attribute(css(".chart button:first-child .{part}"), "style") else ""
    })

    expect styles == ["height: 25%;", "height: 75%;", "bottom: 75%;"]
  })
}

test "the history goes back two weeks at a time, to the day that each pet was added"
    with test_tabs {
  play(() => {
    home = home_with_rex()
    set_clock("09:00", day: 16)
    _ = home.ann.send(Server.pets.add(home.id, dog("Fido")))
    tab = home.ann.open_tab("/history")
    expect tab.texts(css(".chart .date")).join(" ") == "3 4 5 6 7 8 9 10 11 12 13 14 15 16"
    tab.click("Earlier")
    expect tab.texts(css(".chart .date")) == ["1", "2"] and not tab.is_visible("Earlier")
    tab.click("Later")
    expect tab.count(css(".chart .date")) == 14 and not tab.is_visible("Later")
    tab.click("Fido")
    expect tab.texts(css(".chart .date")) == ["16"]
    tab.visit("/history?until={each("0000-01-01", "9999-12-31")}")
    expect tab.is_visible("Who gave what")
  })
}

test "a new pet's first dinner is in its history, though its time zone had to be put right" {
  play(() => {
    set_clock("02:00", day: 2)
    home = home_with_rex()
    home.move_to("America/Los_Angeles")  // It's 6 PM on the 1st there.
    home.feed(home.ann, "Dinner")
    set_clock("20:00", day: 2)
    past = home.ann.send(Server.history.fortnight(home.rex, none)) else panic("Rex has no history")
    expect past.entries.map(entry => entry.day.if_logged()?.totals.meals else -1) == [8, 0]
  })
}

// Pages back through all of Rex's history.
fn treats_on_record(home: Home, until: Date? = none) -> Int {
  past = home.ann.send(Server.history.fortnight(home.rex, until)) else panic("Rex has no history")
  count = past.entries.sum(entry => entry.day.if_logged()?.treats.size else 0)
  if past.earlier is some(date) { count + treats_on_record(home, date) } else { count }
}

test "the history has each treat once, however the household's clock has been moved" {
  play(() => {
    home = home_with_rex()
    for _ in 0..2 {
      home.move_to(each("Etc/GMT+12", "UTC", "Pacific/Kiritimati"))
      _ = home.log_treat(home.ann, biscuit)
    }

    // The first days fall on either side of a page's edge.
    for day in [3, 13, 14, 15] {
      set_clock("09:00", day: day)
      expect treats_on_record(home) == 2
    }
  })
}

test "someone with no pets has an empty history" with test_tabs {
  play(() => {
    expect joined("Bo").open_tab("/history").has_text(css("main"), "Once you have a pet")
  })
}
