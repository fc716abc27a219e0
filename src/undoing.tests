// An Undo that's overtaken by other changes to its meal.
import calls { Edit }
import test_tabs { BrowserTab, css }
import server/scenarios { wait }
import ../share/plans { chew }
import ./main { play }
import ./scenes { Home, a_week_on }
import ./account

with scenarios

// Ann undoes Breakfast from this screen, and her request takes ten seconds to arrive.
fn undo_slowly(home: Home, screen: Str = "/") -> BrowserTab {
  tab = home.ann.open_tab(screen)
  tab.click("Undo Breakfast")
  tab.set_network(:late_request(10s))
  tab.click("It wasn't served")
  tab
}

test "a late Undo doesn't erase a meal that its feeder has corrected" with test_tabs {
  play(() => {
    home = a_week_on("09:00")
    bo = home.add("Bo")
    home.record(bo, "Breakfast", 24, "08:00")
    tab = undo_slowly(home)
    home.reopen(bo, "Breakfast")
    home.record(bo, "Breakfast", 8, "08:00")
    wait(15s)
    expect tab.is_visible("Yes, Rex has eaten")
    expect tab.has_text(css("body"), "Breakfast has changed")
    expect tab.texts(css(".legend li")) == ["Meals 1", "Left 2"]

    tab.click("Undo Breakfast")
    tab.click("It wasn't served")
    expect tab.is_visible("Ready to be claimed") and tab.texts(css(".legend li")) == ["Left 3"]
  })
}

test "a late Undo doesn't erase leftovers that were noted meanwhile" with test_tabs {
  play(() => {
    home = a_week_on("09:00")
    bo = home.add("Bo")
    home.record(bo, "Breakfast", 8, "08:00")
    tab = undo_slowly(home)
    home.note(bo, "Breakfast", 2)
    wait(15s)
    expect tab.is_visible("Ate ¾ of 1 scoop, noted by Bo")
    expect tab.has_text(css("body"), "Breakfast has changed")
  })
}

// What happens while the Undo is on its way. The last two leave its meal alone.
type Meanwhile =
  | other_amount
  | other_time
  | namesake
  | served_alike
  | other_leftovers
  | no_leftovers
  | treat
  | lunch_skipped

test "whatever overtakes an Undo, it erases the serving that its sender saw, or nothing at all"
    with test_tabs {
  set_time_limit(5m)
  play(() => {
    home = a_week_on("09:00")
    (bo, other_bo) = (home.add("Bo"), home.add("Robert"))
    _ = other_bo.send(Server.account.rename(Edit.of("Robert", "Bo")))
    meanwhile = each(Meanwhile.all)
    was_claimed = each(false, true)
    if was_claimed { home.feed(bo, "Breakfast") } else { home.record(bo, "Breakfast", 8, "08:00") }
    if meanwhile is :other_leftovers | :no_leftovers { home.note(bo, "Breakfast", 2) }

    tab = undo_slowly(home, each("/", "/history"))
    if meanwhile is :other_amount | :other_time | :namesake | :served_alike {
      home.reopen(bo, "Breakfast")
    }

    match meanwhile {
      :other_amount => home.record(bo, "Breakfast", 6, "08:00")
      :other_time => home.record(bo, "Breakfast", 8, "08:01")
      :namesake => home.record(other_bo, "Breakfast", 8, "08:00")
      :served_alike if was_claimed => home.feed(bo, "Breakfast")
      :served_alike => home.record(bo, "Breakfast", 8, "08:00")
      :other_leftovers => home.note(bo, "Breakfast", 4)
      :no_leftovers => home.note(bo, "Breakfast", none)
      :treat => _ = home.log_treat(bo, chew)
      :lunch_skipped => home.skip_meal("Lunch")
    }

    before = home.today()
    wait(15s)
    if meanwhile is :treat | :lunch_skipped {
      expect home.today().meals[0].phase is :due
    } else {
      expect home.today() == before and tab.has_text(css("body"), "Breakfast has changed")
    }
  })
}
