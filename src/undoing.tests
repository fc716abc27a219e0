// An Undo that's overtaken by other changes to its meal.
import calls { Seen }
import test_tabs { BrowserTab, css }
import server/scenarios { TestClient, wait }
import ./main { play }
import ./meals
import ./scenes { Home, a_week_on }
import ./board

with scenarios

// Ann undoes Breakfast from this screen, and her request takes ten seconds to arrive.
fn undo_slowly(home: Home, screen: Str = "/") -> BrowserTab {
  tab = home.ann.open_tab(screen)
  tab.click("Undo Breakfast")
  tab.set_network(:late_request(10s))
  tab.click("It wasn't served")
  tab
}

fn undo_at_once(home: Home, person: TestClient) {
  seen = Seen.of(person.send(Server.board.today())[0].pets[0].today.meals[0].phase)
  person.send(Server.meals.reopen(home.meal("Breakfast", 8), seen))
}

test "a late Undo doesn't erase a meal that its feeder has corrected" with test_tabs {
  play(() => {
    home = a_week_on("09:00")
    bo = home.add("Bo")
    home.record(bo, "Breakfast", 24, "08:00")
    tab = undo_slowly(home)
    undo_at_once(home, bo)
    home.record(bo, "Breakfast", 8, "08:00")
    wait(15s)
    expect tab.is_visible("Yes, Rex has eaten")
    expect tab.has_text(css("body"), "Breakfast has changed")
    expect tab.texts(css(".legend li")) == ["Meals 1", "Left 2"]

    tab.click("Undo Breakfast")
    tab.click("It wasn't served")
    expect tab.is_visible("Ready to be claimed") and tab.texts(css(".legend li")) == ["Left 3"]
  })
}

test "a late Undo doesn't erase leftovers that were noted meanwhile" with test_tabs {
  play(() => {
    home = a_week_on("09:00")
    bo = home.add("Bo")
    home.record(bo, "Breakfast", 8, "08:00")
    tab = undo_slowly(home)
    home.note(bo, "Breakfast", 2)
    wait(15s)
    expect tab.is_visible("Ate ¾ of 1 scoop, noted by Bo")
    expect tab.has_text(css("body"), "Breakfast has changed")
  })
}
