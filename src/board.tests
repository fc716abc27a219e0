import calls { Edit }
import test_tabs { css }
import server/scenarios { becomes_true }
import ./households { Settings }
import ./main { play }
import ./scenes { home_with_rex, set_clock }

with scenarios

test "an open board shows a meal as missed by itself, and the later ones stay as they were"
    with test_tabs {
  play(() => {
    tab = home_with_rex().ann.open_tab("/")
    expect tab.texts(css(".words p")) == ["Not yet", "Breakfast is at 8:00 AM."]
    expect tab.texts(css(".next-portion dd")) == ["1 scoop", "Breakfast, 8:00 AM"]
    expect tab.texts(css(".left-today dd")) == ["3 scoops", "of 3 scoops"]

    set_clock("10:00")
    expect becomes_true(5s, () => tab.is_visible("No, Rex missed a meal"))
    expect tab.texts(css(".meals small"))
      == ["Missed", "Can be claimed from 11:00 AM", "Can be claimed from 4:00 PM"]
    expect tab.texts(css(".meals .amount")) == ["1 scoop", "1 scoop", "1 scoop"]
    expect tab.texts(css(".next-portion dd")) == ["1 scoop", "Lunch, 1:00 PM"]
    expect tab.texts(css(".left-today dd")) == ["2 scoops", "of 3 scoops"]
    expect tab.texts(css(".legend li")) == ["Set aside 1", "Left 2"]
  })
}

test "the board goes by the household's clock, even as that springs forward" with test_tabs {
  play(() => {
    home = home_with_rex()
    was = Settings { name: "Elm Street", time_zone: "UTC" }
    moving = Edit.of(was, Settings { ..was, time_zone: "America/New_York" })
    _ = home.ann.send(Server.households.update(home.id, moving))
    set_clock("04:30", day: 14)
    tab = home.ann.open_tab("/")
    expect tab.is_visible("Saturday, March 13, 2027") and tab.is_visible("No more meals today")

    // It's 10:00 in New York, where a day earlier it would have been 9:00.
    set_clock("14:00", day: 14)
    tab.reload()
    expect tab.is_visible("Sunday, March 14, 2027")
      and tab.is_visible("Breakfast was due at 8:00 AM.")
  })
}
