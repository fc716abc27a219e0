import test_tabs { BrowserTab, css, open_tab }
import server/scenarios { becomes_true }
import ../share/plans { Mealtime, at }
import ./account { join_by_form }
import ./main { play }
import ./meals
import ./scenes { Home, a_week_on, home_with_rex, set_clock }

with scenarios

test "the README's example runs as shown, at any time before 11 PM" with test_tabs {
  play(() => {
    now = each("00:00", "12:34", "22:59")
    set_clock(now, day: 2)
    tab = open_tab("/")
    join_by_form(tab, "Ann")
    tab.type("Household name", "Elm Street")
    tab.click("Start the household")
    tab.click("Add a pet")
    tab.type("Pet's name", "Rex")
    tab.type("Time of meal 1", now)
    tab.type("Time of meal 2", "23:59")
    for (button, headline, next, meal, left) in [
      ("Add the pet", "Not yet", "1 scoop", "Breakfast", "2 scoops"),
      ("Claim Breakfast", "Serve Rex 1 scoop", "1 scoop", "Breakfast", "2 scoops"),
      ("I served 1 scoop", "Yes, Rex has eaten", "1 scoop", "Dinner", "1 scoop"),
      ("Log Biscuit", "Yes, Rex has eaten", "¾ scoop", "Dinner", "⅞ scoop"),
    ] {
      tab.click(button)
      expect tab.texts(css(".headline, .figures dd:not(.muted)")) == [headline, next, left]
      expect tab.has_text(css(".next-portion"), meal)
    }
  })
}

test "an open board shows a meal as missed by itself, and the later ones stay as they were"
    with test_tabs {
  play(() => {
    tab = home_with_rex().ann.open_tab("/")
    expect tab.texts(css(".words p")) == ["Not yet", "Breakfast is at 8:00 AM."]
    expect tab.texts(css(".next-portion dd")) == ["1 scoop", "Breakfast, 8:00 AM"]
    expect tab.texts(css(".left-today dd")) == ["3 scoops", "of 3 scoops"]

    set_clock("10:00")
    expect becomes_true(5s, () => tab.is_visible("No, Rex missed a meal"))
    expect tab.texts(css(".meals small"))
      == ["Missed", "Can be claimed from 11:00 AM", "Can be claimed from 4:00 PM"]
    expect tab.texts(css(".meals .amount")) == ["1 scoop", "1 scoop", "1 scoop"]
    expect tab.texts(css(".next-portion dd")) == ["1 scoop", "Lunch, 1:00 PM"]
    expect tab.texts(css(".left-today dd")) == ["2 scoops", "of 3 scoops"]
    expect tab.texts(css(".legend li")) == ["Set aside 1", "Left 2"]
  })
}

test "the board goes by the household's clock, even as that springs forward" with test_tabs {
  play(() => {
    home = home_with_rex()
    home.move_to("America/New_York")
    set_clock("04:30", day: 14)
    tab = home.ann.open_tab("/")
    expect tab.is_visible("Saturday, March 13, 2027") and tab.is_visible("No more meals today")

    // It's 10:00 in New York, where a day earlier it would have been 9:00.
    set_clock("14:00", day: 14)
    tab.reload()
    expect tab.is_visible("Sunday, March 14, 2027")
      and tab.is_visible("Breakfast was due at 8:00 AM.")
    tab.click("Claim Breakfast late")
    expect tab.is_visible("Claimed by you at 10:00 AM")
  })
}

test "breakfast can be claimed once the time zone is put right, though lunch had seemed over"
    with test_tabs {
  play(() => {
    set_clock("17:00")
    home = home_with_rex()
    home.move_to("America/Los_Angeles")  // It's 9 AM there.
    tab = home.ann.open_tab("/")
    tab.click("Claim Breakfast late")
    tab.click("I served 1 scoop")
    expect tab.is_visible("Yes, Rex has eaten")
  })
}

test "on a day with no claims, the board offers just what the server would, wherever the clock is moved"
    with test_tabs {
  play(() => {
    set_clock(each("10:30", "15:30", "21:00"))
    home = home_with_rex()
    tab = home.ann.open_tab("/")
    for hours in ["+12", "+9", "+6", "+3", "+0", "-3", "-12"] {
      home.move_to("Etc/GMT{hours}")
      tab.reload()
      offered = tab.texts(css(".buttons button")).map(label => label.replace(" late", ""))
      expect offered == home.today().meals.filter(it => it.may_claim).map(it => "Claim {it.name}")
    }
  })
}

fn add_snack(home: Home) {
  home.change_plan(plan => plan.mealtimes.push(Mealtime {
    id: 9,
    name: "Snack",
    time: at("12:00"),
  }))
}

test "a snack that's added before a lunch that was served early can be claimed" with test_tabs {
  play(() => {
    home = a_week_on("08:00")
    home.feed(home.ann, "Breakfast")
    set_clock("11:05", day: 8)
    home.feed(home.ann, "Lunch")
    add_snack(home)
    set_clock("12:00", day: 8)
    tab = home.ann.open_tab("/")
    tab.click("Claim Snack")
    tab.click("I served ½ scoop")
    expect tab.texts(css(".meals .amount")) == ["1 scoop", "½ scoop", "1 scoop", "½ scoop"]
    expect tab.texts(css(".legend li")) == ["Meals 2½", "Left ½"]
  })
}

fn claim_buttons(tab: BrowserTab) -> List<Text> {
  labels = tab.texts(css("button")).filter(label => label.starts_with("Claim "))
  labels.map(label => label.replace(" late", ""))
}

type Fate = served | refused | claimed | skipped
type Shift = nothing | snack_added | clock_back | clock_forward

test "whatever became of lunch, a meal that can be claimed has its button, unless another is being fed"
    with test_tabs {
  set_time_limit(5m)
  play(() => {
    home = a_week_on("11:05")
    (bo, fate) = (home.add("Bo"), each(Fate.all))
    match fate {
      :served | :refused => home.feed(bo, "Lunch")
      :claimed => bo.send(Server.meals.claim_meal(home.meal("Lunch")))
      :skipped => home.skip_meal("Lunch")
    }

    if fate is :refused { home.note(bo, "Lunch", 8) }
    match each(Shift.all) {
      :nothing => {}
      :snack_added => add_snack(home)
      :clock_back => home.move_to("Etc/GMT+2")
      :clock_forward => home.move_to("Etc/GMT-5")
    }

    tab = home.ann.open_tab("/")
    for clock in ["11:19", "11:21", "12:15", "14:00", "16:30", "20:30"] {
      set_clock(clock, day: 8)
      tab.reload()
      is_being_fed = fate is :claimed and clock == "11:19"
      free = home.today().meals.filter(it => it.may_claim and not is_being_fed)
      expect claim_buttons(tab) == free.map(it => "Claim {it.name}")
    }
  })
}

test "a claim from just before midnight holds back the next day's button for 15 minutes"
    with test_tabs {
  play(() => {
    home = a_week_on("23:55")
    home.change_plan(plan => { plan.mealtimes[1].time = at("01:00") })
    home.add("Bo").send(Server.meals.claim_meal(home.meal("Dinner")))
    set_clock("00:09", day: 9)
    tab = home.ann.open_tab("/")
    expect home.today().meals[0].may_claim and claim_buttons(tab).is_empty()
    set_clock("00:11", day: 9)
    expect becomes_true(5s, () => claim_buttons(tab) == ["Claim Breakfast"])
  })
}

test "yesterday's missed meal shows until the pet has eaten, and adds nothing to today"
    with test_tabs {
  play(() => {
    home = home_with_rex()
    tab = home.ann.open_tab("/")
    expect tab.count(css(".loose-end")) == 0
    home.feed(home.ann, "Breakfast")
    set_clock("13:00")
    home.feed(home.ann, "Lunch")
    set_clock("07:00", day: 2)
    tab.reload()
    expect tab.texts(css(".loose-end"))
      == ["Yesterday's Dinner was missed. Later meals won't make up for it."]
    expect tab.texts(css(".meals .amount")) == ["1 scoop", "1 scoop", "1 scoop"]
    tab.click("Claim Breakfast")
    tab.click("I served 1 scoop")
    expect tab.count(css(".loose-end")) == 0

    set_clock("07:00", day: 4)
    tab.reload()
    expect tab.texts(css(".loose-end")) == ["No meals were logged yesterday."]
  })
}

test "a meal that's claimed before midnight and confirmed after counts for its own day"
    with test_tabs {
  play(() => {
    home = home_with_rex()
    set_clock("23:58")
    home.ann.send(Server.meals.claim_meal(home.meal("Dinner")))
    set_clock("00:03", day: 2)
    expect home.ann.send(Server.meals.claim_meal(home.meal("Lunch", 1))) fails e
      and e.message.contains("too late")
    tab = home.ann.open_tab("/")
    expect tab.is_visible("Yesterday's Dinner was claimed by you at 11:58 PM, and isn't confirmed.")
    tab.click("I served 1 scoop")
    expect tab.texts(css(".legend li")) == ["Left 3"]
    expect home.ann.send(Server.board.today())[0].pets[0].yesterday.if_logged()?.totals.meals == 8
  })
}

test "once dinner is due, a missed breakfast still shows and a forgotten lunch can be confirmed"
    with test_tabs {
  play(() => {
    home = home_with_rex()
    set_clock("13:00")
    home.ann.send(Server.meals.claim_meal(home.meal("Lunch")))
    set_clock("17:00")
    tab = home.ann.open_tab("/")
    expect tab.is_visible("Claim Dinner")
    expect tab.texts(css(".next-portion dd")) == ["1 scoop", "Dinner, 6:00 PM"]
    expect tab.texts(css(".loose-end p")) == [
      "Breakfast was missed. Later meals won't make up for it.",
      "Lunch was claimed by you at 1:00 PM, and isn't confirmed.",
    ]
    tab.click("I served 1 scoop")
    expect tab.texts(css(".legend li")) == ["Meals 1", "Set aside 1", "Left 1"]
  })
}
