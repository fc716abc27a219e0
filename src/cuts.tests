// A feeder whose meal is cut while they're filling the bowl.
import test_tabs { BrowserTab, css }
import server/scenarios { TestClient, wait }
import ../share/plans { bone }
import ./main { play }
import ./scenes { Home, a_week_on, set_clock }
import ./treats

with scenarios

const warning = "The portion has just changed to ½ scoop."

// Ann claims Breakfast at 1 and leaves her page open. Bo's Bone then cuts it to ½.
fn breakfast_cut() -> (Home, TestClient, BrowserTab) {
  home = a_week_on("09:50")
  (bo, tab) = (home.add("Bo"), home.ann.open_tab("/"))
  tab.click("Claim Breakfast")
  _ = bo.send(Server.treats.log(home.rex, bone))
  wait(5s)
  (home, bo, tab)
}

test "a feeder is stopped over a cut, even once the next meal has opened" with test_tabs {
  play(() => {
    (home, _, tab) = breakfast_cut()
    set_clock(each("10:52", "11:07"), day: 8)
    wait(5s)
    tab.click("I served ½ scoop")
    expect home.today().totals.meals == 0 and tab.has_text(css("body"), warning)
    tab.click("I served ½ scoop")
    expect home.today().totals.meals == 4
  })
}
