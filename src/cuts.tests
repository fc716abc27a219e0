// A feeder whose meal is cut while they're filling the bowl.
import test_tabs { BrowserTab, css }
import server/scenarios { TestClient, wait }
import ../share/plans { at, biscuit, bone, chew }
import ./main { play }
import ./scenes { Home, a_week_on, set_clock }
import ./treats
import ./board

with scenarios

const warning = "The portion has just changed to ½ scoop."

// Ann claims Breakfast at 1 and leaves her page open. Bo's Bone then cuts it to ½.
fn breakfast_cut() -> (Home, TestClient, BrowserTab) {
  home = a_week_on("09:50")
  (bo, tab) = (home.add("Bo"), home.ann.open_tab("/"))
  tab.click("Claim Breakfast")
  _ = home.log_treat(bo, bone)
  wait(5s)
  (home, bo, tab)
}

test "a feeder is stopped over a cut, even once the next meal has opened" with test_tabs {
  play(() => {
    (home, _, tab) = breakfast_cut()
    set_clock(each("10:52", "11:07"), day: 8)
    wait(5s)
    tab.click("I served ½ scoop")
    expect home.today().totals.meals == 0 and tab.has_text(css("body"), warning)
    tab.click("I served ½ scoop")
    expect home.today().totals.meals == 4
  })
}

type Event = nothing | next_meal_opens | cut_to_nothing | uncut | new_plan | new_zone | midnight

// Each of these leaves Breakfast claimed at ½, and gives the page time to show every step.
fn happen(event: Event, home: Home, bo: TestClient) {
  match event {
    :nothing => {}
    :next_meal_opens => set_clock("11:07", day: 8)
    :cut_to_nothing => {
      mistake = home.log_treat(bo, chew)
      wait(5s)
      bo.send(Server.treats.take_back(mistake))
    }
    :uncut => {
      home.change_plan(plan => { plan.allowance = 40 })
      wait(5s)
      home.change_plan(plan => { plan.allowance = 24 })
    }
    :new_plan => home.change_plan(plan => { plan.mealtimes[2].time = at("10:00") })
    :new_zone => home.move_to("Etc/GMT-3")
    :midnight => set_clock("00:05", day: 9)
  }

  wait(5s)
}

test "whatever happens to the day after a cut, its feeder is stopped just once" with test_tabs {
  set_time_limit(5m)
  play(() => {
    (home, bo, tab) = breakfast_cut()
    (event, is_before_press) = (each(Event.all), each(true, false))
    if is_before_press { happen(event, home, bo) }
    tab.click("I served ½ scoop")
    expect tab.has_text(css("body"), warning)

    if not is_before_press { happen(event, home, bo) }
    tab.click("I served ½ scoop")
    card = copy bo.send(Server.board.today())[0].pets[0]
    expect (card.yesterday else card.today).totals.meals == 4
  })
}

test "a feeder isn't stopped over a portion that they were never asked to serve" with test_tabs {
  play(() => {
    (home, _, tab) = breakfast_cut()
    tab.click("Give it back")
    if each(false, true) { set_clock("10:30", day: 8) }
    _ = home.log_treat(home.ann, biscuit)
    wait(5s)
    tab.click(css(".banner button"))
    tab.click("I served ¼ scoop")
    expect home.today().totals.meals == 2
  })
}
