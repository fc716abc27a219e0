import test_tabs { css }
import server/scenarios { stored_rows }
import ./main { play }
import ./scenes { Home, dog, home_with_rex, set_clock }

with scenarios

test "an owner sets up a pet, and sees its portions as they type" with test_tabs {
  play(() => {
    tab = home_with_rex().ann.open_tab("/household")
    tab.click("Add a pet")
    tab.type("Pet's name", "Miso")
    tab.type("Daily allowance", "1¼ scoops")
    expect tab.texts(css("output")) == ["¾ scoop", "½ scoop"]
    tab.click("Add a mealtime")
    tab.type("Name of meal 3", "Lunch")
    tab.type("Time of meal 3", "12:30")
    expect tab.texts(css("output")) == ["½ scoop", "¼ scoop", "½ scoop"]
    tab.click("Add a kind of treat")
    tab.type("Name of treat 2", "Tuna")
    tab.type("What treat 2 counts for", "⅜ scoop")
    tab.click("Add the pet")

    tab.visit("/household")
    expect tab.texts(css("li:nth-child(2) .badge")) == [
      "Breakfast at 7:30 AM: ½ scoop",
      "Lunch at 12:30 PM: ½ scoop",
      "Dinner at 6:00 PM: ¼ scoop",
      "Biscuit: ⅛ scoop",
      "Tuna: ⅜ scoop",
    ]
  })
}

test "a plan that can't work is explained, and isn't saved" with test_tabs {
  play(() => {
    home = home_with_rex()
    tab = home.ann.open_tab("/household/pets/{home.rex}")
    (field, entry, message) = each(
      ("Time of meal 2", "12:01", "Keep mealtimes at least an hour apart."),
      ("Name of meal 2", "Lunch", "Give each meal its own name."),
      ("Name of treat 1", "Chew", "Give each treat its own name."),
      ("Daily allowance", "½ scoop", "Allow at least ¼ scoop for each meal."),
    )
    tab.type(field, entry)
    tab.click("Save")
    expect tab.has_text(css("form"), message)
    expect home.ann.send(Server.pets.profile(home.rex)) == dog("Rex")
  })
}

test "an edit from a screen that's out of date doesn't overwrite a newer one" {
  play(() => {
    home = home_with_rex()
    _ = home.ann.send(Server.pets.update(home.rex, Edit.of(dog("Rex"), dog("Rexy"))))
    expect home.ann.send(Server.pets.update(home.rex, Edit.of(dog("Rex"), dog("Max")))) fails e
      and e.code == "changed_elsewhere"
    expect home.ann.send(Server.pets.profile(home.rex)).name == "Rexy"
  })
}

test "an owner removes a pet, after being asked" with test_tabs {
  play(() => {
    home = home_with_rex()
    tab = home.ann.open_tab("/household/pets/{home.rex}")
    tab.click("Remove Rex")
    tab.click("Remove for good")
    expect tab.is_visible("There are no pets here yet.") and stored_rows("days").is_empty()
  })
}

test "a new plan changes today's later meals, but not what has been eaten" with test_tabs {
  play(() => {
    home = home_with_rex()
    home.feed(home.ann, "Breakfast")
    tab = home.ann.open_tab("/")
    tab.click("Log Chew")
    tab.click("Household")
    tab.click("Edit Rex")
    tab.type("Daily allowance", "2¼ scoops")
    tab.type("What treat 2 counts for", "1 scoop")
    tab.click("Save")
    expect tab.texts(css(".amount")) == ["1 scoop", "½ scoop", "¼ scoop", "½ scoop"]
  })
}

test "a pet that's added in the evening hasn't missed anything" with test_tabs {
  play(() => {
    set_clock("17:00")
    tab = home_with_rex().ann.open_tab("/")
    expect tab.texts(css(".meals small")) == ["Not recorded", "Not recorded", "Ready to be claimed"]
    expect tab.texts(css(".next-portion dd")) == ["1 scoop", "Dinner, 6:00 PM"]
  })
}

test "replacing a meal that wasn't recorded doesn't enlarge the later ones" with test_tabs {
  play(() => {
    set_clock("12:00")
    home = home_with_rex()
    tab = home.ann.open_tab("/household/pets/{home.rex}")
    tab.type("Name of meal 2", "Morning")
    tab.type("Time of meal 2", "07:00")
    tab.click("Save")
    expect home.ann.send(Server.pets.profile(home.rex)).plan.mealtimes[1].name == "Morning"
    expect tab.texts(css(".meals .amount")) == ["1 scoop", "1 scoop", "1 scoop"]
    expect tab.texts(css(".legend li")) == ["Set aside 1", "Left 2"]
  })
}

test "a new plan also covers a day that began before the household moved its clock back" {
  play(() => {
    home = home_with_rex()
    home.move_to("Pacific/Honolulu")
    expect home.today().date.day == 28

    var on_a_diet = dog("Rex")
    on_a_diet.plan.allowance = 12
    _ = home.ann.send(Server.pets.update(home.rex, Edit.of(dog("Rex"), on_a_diet)))
    set_clock("18:00")
    expect home.today().date.day == 1 and home.today().totals.left == 12
  })
}

test "a day that was over keeps its allowance, and can be fed, if the clock is moved back into it" {
  play(() => {
    home = home_with_rex()
    set_clock("02:00", day: 2)
    home.change_plan(plan => { plan.allowance = 48 })
    home.move_to("America/Los_Angeles")  // It's 6 PM on the 1st there.
    home.feed(home.ann, "Dinner")
    expect home.today().totals.allowance == 24 and home.today().totals.meals == 8
  })
}

// Has Ann fill in the row of the form that began as Breakfast at 8:00.
fn edit_breakfast(home: Home, name: Str, time: Str) {
  tab = home.ann.open_tab("/household/pets/{home.rex}")
  expect tab.has_text(css("hgroup"), "its new name and time start tomorrow.")
  tab.type("Name of meal 2", name)
  tab.type("Time of meal 2", time)
  tab.click("Save")
  expect tab.address() == "/"
  tab.close()
}

test "a served breakfast isn't offered again when its row is renamed and moved" with test_tabs {
  play(() => {
    home = home_with_rex()
    home.feed(home.ann, "Breakfast")
    for (name, time) in [each(("Morning", "09:30"), ("breakfast", "09:00")), ("Brunch", "11:00")] {
      edit_breakfast(home, name, time)
      expect home.menu() == "Breakfast 1, Lunch 1, Dinner 1" and home.today().totals.meals == 8
    }

    set_clock("07:00", day: 2)
    expect home.menu() == "Brunch 1, Lunch 1, Dinner 1"
  })
}

test "a missed breakfast isn't offered again when its row is renamed and moved" with test_tabs {
  play(() => {
    home = home_with_rex()
    day = each(1, 2)  // Nothing has been saved for the second.
    set_clock("10:30", day: day)
    edit_breakfast(home, "Brunch", "11:00")
    expect home.menu() == "Breakfast 1, Lunch 1, Dinner 1"
    expect home.today().meals[0].phase is :missed and home.today().totals.set_aside == 8
    set_clock("07:00", day: day + 1)
    expect home.menu() == "Brunch 1, Lunch 1, Dinner 1"
  })
}

test "a row that's added in place of a served meal's is an extra meal" with test_tabs {
  play(() => {
    home = home_with_rex()
    home.feed(home.ann, "Breakfast")
    tab = home.ann.open_tab("/household/pets/{home.rex}")
    tab.click("Remove meal 2")
    is_saved_between = each(false, true)
    if is_saved_between {
      tab.click("Save")
      tab.visit("/household/pets/{home.rex}")
    }

    tab.click("Add a mealtime")
    tab.type("Name of meal 3", "Snack")
    tab.type("Time of meal 3", "10:30")
    tab.click("Save")
    expect home.menu() == "Breakfast 1, Snack ¾, Lunch ¾, Dinner ½"
      and home.today().totals.meals == 8
  })
}
