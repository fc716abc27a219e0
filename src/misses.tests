// What a missed meal does to the later ones.
import test_tabs { BrowserTab, css }
import server/scenarios
import ../share/plans { biscuit, bone }
import ./main { play }
import ./scenes { Home, a_week_on, set_clock }
import ./treats

with scenarios

fn dinner_and_left(tab: BrowserTab) -> (Text, Text) {
  (copy tab.texts(css(".meals .amount"))[2], copy tab.texts(css(".left-today dd"))[0])
}

// Ann raised the allowance to 6 after Breakfast, and Lunch has now been missed.
fn after_a_raise() -> BrowserTab {
  home = a_week_on("08:00")
  home.feed(home.ann, "Breakfast")
  home.change_plan(plan => { plan.allowance = 48 })
  set_clock("15:30", day: 8)
  home.ann.open_tab("/")
}

fn skip_lunch(tab: BrowserTab) {
  tab.click("Skip Lunch")
  tab.click("Skip it")
  expect tab.is_visible("Lunch is skipped")
}

test "recording or skipping a missed lunch leaves dinner as it was" with test_tabs {
  play(() => {
    tab = after_a_raise()
    if each(some("2½ scoops"), some("1 scoop"), none) is some(served) {
      tab.click("I fed Lunch on Monday")
      tab.type("What you served", served)
      tab.click("Record it")
      expect tab.is_visible("Yes, Rex has eaten")
    } else {
      skip_lunch(tab)
    }

    expect dinner_and_left(tab) == ("2½ scoops", "2½ scoops")
  })
}

test "after a miss, a treat takes only its share from dinner, and gives that back" with test_tabs {
  play(() => {
    tab = after_a_raise()
    tab.click("Log Biscuit")
    expect dinner_and_left(tab) == ("2¼ scoops", "2⅜ scoops")
    tab.click("Undo")
    expect dinner_and_left(tab) == ("2½ scoops", "2½ scoops")
  })
}

test "dinner keeps what a bone gave back before a miss, and rises only to its usual size after one"
    with test_tabs {
  play(() => {
    home = a_week_on("07:00")
    given = home.log_treat(home.ann, bone)
    home.feed(home.ann, "Breakfast")
    is_early = each(true, false)
    set_clock(if is_early { "09:00" } else { "15:30" }, day: 8)
    expect home.today().meals.map(meal => meal.portion) == [2, 2, 0]
    home.ann.send(Server.treats.take_back(given))
    if is_early {
      expect home.today().meals.map(meal => meal.portion) == [2, 12, 10]
    }

    set_clock("15:30", day: 8)
    tab = home.ann.open_tab("/")
    skip_lunch(tab)
    expect dinner_and_left(tab)
      == if is_early { ("1¼ scoops", "1¼ scoops") } else { ("1 scoop", "2½ scoops") }
  })
}

test "taking back a treat from before a miss doesn't raise dinner above its usual size"
    with test_tabs {
  play(() => {
    home = a_week_on("08:00")
    home.feed(home.ann, "Breakfast")
    home.change_plan(plan => { plan.allowance = 48 })
    set_clock("14:00", day: 8)
    given = home.log_treat(home.ann, biscuit)
    expect home.menu() == "Breakfast 1, Lunch 2½, Dinner 2¼"

    set_clock("15:30", day: 8)
    home.ann.send(Server.treats.take_back(given))
    expect dinner_and_left(home.ann.open_tab("/")) == ("2¼ scoops", "2½ scoops")
  })
}

// Breakfast was missed while a Bone had cut it to ¼, and the Bone has now been taken back.
fn after_a_small_miss() -> Home {
  home = a_week_on("07:00")
  given = home.log_treat(home.ann, bone)
  set_clock("10:30", day: 8)
  home.ann.send(Server.treats.take_back(given))
  expect home.menu() == "Breakfast ¼, Lunch 1, Dinner 1"
  home
}

test "a late claim that's given back leaves the later meals their even shares" with test_tabs {
  play(() => {
    home = after_a_small_miss()
    tab = home.ann.open_tab("/")
    tab.click("Claim Breakfast late")
    tab.click("Give it back")
    expect tab.is_visible("Missed") and home.menu() == "Breakfast ¼, Lunch 1½, Dinner 1¼"
    expect dinner_and_left(tab) == ("1¼ scoops", "2¾ scoops")
  })
}

test "an allowance that's raised and put back leaves the later meals their even shares" {
  play(() => {
    home = after_a_small_miss()
    home.change_plan(plan => { plan.allowance = 48 })
    expect home.menu() == "Breakfast ¼, Lunch 2, Dinner 2"
    home.change_plan(plan => { plan.allowance = 24 })
    expect home.menu() == "Breakfast ¼, Lunch 1½, Dinner 1¼"
  })
}
