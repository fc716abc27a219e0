// Entries that are made a day late.
import test_tabs { css }
import server/scenarios
import ../share/plans { at, chew }
import ./board
import ./diary { ShownDay }
import ./main { play }
import ./scenes { Home, a_week_on, home_with_rex, march, set_clock, sitter_until }
import ./treats { When }

with scenarios

fn yesterday_of(home: Home) -> ShownDay? {
  copy home.ann.send(Server.board.today())[0].pets[0].yesterday.if_logged()
}

test "a day with nothing logged is filled in on the plan that it had, and today stays as it is"
    with test_tabs {
  play(() => {
    home = home_with_rex()
    set_clock("07:00", day: 9)
    home.change_plan(plan => { plan.allowance = 48 })
    home.change_plan(plan => plan.mealtimes.retain(row => row.name != "Lunch"))
    tuesday = home.today()
    tab = home.add("Sam", sitter_until(9)).open_tab("/")
    expect tab.is_visible("No meals were logged yesterday.")
    tab.click("History")
    expect tab.texts(css("tbody td"))[4..8] == ["Mon, Mar 8", "0", "0", "Nothing logged"]
    tab.click("Show Mar 8")
    expect tab.is_visible("No meals or treats were logged.")
    expect tab.texts(css(".meals small")) == ["Nothing logged", "Nothing logged", "Nothing logged"]

    tab.click("I fed Lunch on Monday")
    expect (tab.value("What you served"), tab.value("When")) == ("8", "13:00")
    tab.type("When", "13:10")
    tab.click("Record it")
    tab.click("Log a treat for yesterday")
    tab.type("Kind of treat", "{chew}")
    tab.type("When", "20:00")
    tab.click("Log it")
    expect tab.texts(css(".treats div > *")) == ["Chew", "From you at 8:00 PM"]
    expect tab.texts(css(".meals small"))
      == ["Missed", "Fed by you at 1:10 PM, recorded later", "Missed"]
    expect tab.texts(css(".meals .amount")) == ["1 scoop", "1 scoop", "1 scoop"]
    expect tab.texts(css("tbody td"))[4..8]
      == ["Mon, Mar 8", "1", "½", "Breakfast missed, Dinner missed"]
    expect tab.texts(css(".tallies div > *")) == ["Sam", "1 meal, 1 treat worth ½ scoop"]
    expect yesterday_of(home)?.totals.allowance == 24
    expect home.today() == tuesday
    expect tuesday.totals.left == 48 and tuesday.meals.map(meal => meal.portion) == [24, 24]

    tab.click("Show Mar 7")
    expect tab.count(css(".meals")) == 0
  })
}

test "yesterday's meals and leftovers are entered and undone from the board" with test_tabs {
  play(() => {
    home = a_week_on("08:00")
    if each(true, false) { home.feed(home.ann, "Breakfast") }
    set_clock("08:00", day: 9)
    home.feed(home.ann, "Breakfast")
    (tuesday, tab) = (home.today(), home.add("Bo").open_tab("/"))
    tab.click("Yesterday")
    tab.click("I fed Dinner on Monday")
    tab.type("What you served", "40")
    tab.click("Record it")
    tab.click("Note leftovers of Dinner on Monday")
    tab.click("Note it")
    expect tab.texts(css(".yesterday li:last-child small"))
      == ["Fed by you at 6:00 PM, recorded later", "Ate 4¾ of 5 scoops, noted by you"]
    expect home.today() == tuesday

    tab.click("Undo Dinner")
    tab.click("It wasn't served")
    expect tab.texts(css(".yesterday li:last-child :is(small, .amount)")) == ["Missed", "1 scoop"]
    expect home.today() == tuesday
  })
}

test "yesterday's treats are logged from the board, and listed by when they were given"
    with test_tabs {
  play(() => {
    home = a_week_on("12:00")
    (monday, tab) = (home.today(), home.ann.open_tab("/"))
    tab.click("Yesterday")
    for (name, clock) in [("Cheese", "15:00"), ("Crust", "07:00"), ("Ham", "23:59")] {
      tab.click("Log a treat for yesterday")
      tab.type("What it was", name)
      tab.type("What it counts for", "32")
      tab.type("When", clock)
      tab.click("Log it")
    }

    expect tab.texts(css(".yesterday .treats div span")) == ["Ham", "Cheese", "Crust"]
    expect tab.texts(css(".yesterday .meals .amount")) == ["1 scoop", "1 scoop", "1 scoop"]
    expect yesterday_of(home)?.totals.over == 72 and home.today() == monday
  })
}

test "a form that's open over midnight records the meal that it was opened for" with test_tabs {
  play(() => {
    home = a_week_on("23:59")
    tab = home.ann.open_tab(each("/", "/history"))
    tab.click("I fed Dinner on Monday")
    set_clock("00:01", day: 9)
    scenarios.wait(10s)
    tab.click("Record it")
    expect yesterday_of(home)?.totals.meals == 8 and home.today().totals.meals == 0
  })
}

test "an entry that's turned down leaves yesterday with nothing logged" {
  play(() => {
    home = a_week_on("12:00")
    expect home.record(home.ann, "Lunch", 7, "13:00", day: 7) fails _
    for (day, reason) in [(6, "another day"), (8, "hasn't come"), (9, "another day")] {
      when = When { date: march(day), time: at("12:30") }
      expect home.ann.send(Server.treats.record(home.rex, :kind(chew), when)) fails e
        and e.message.contains(reason)
    }

    expect yesterday_of(home) is none
  })
}

test "nothing is entered for the day before a pet was added" with test_tabs {
  play(() => {
    set_clock("12:00", day: 8)
    home = home_with_rex()
    expect home.record(home.ann, "Lunch", 8, "13:00", day: 7) fails e
      and e.message == "That's before Rex was added."
    when = When { date: march(7), time: at("20:00") }
    expect home.ann.send(Server.treats.record(home.rex, :kind(chew), when)) fails e
      and e.message == "That's before Rex was added."
    expect yesterday_of(home) is none and not home.ann.open_tab("/").is_visible("Yesterday")
  })
}
