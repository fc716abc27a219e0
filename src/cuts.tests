// A feeder whose meal is cut while they're filling the bowl.
import tasks
import test_tabs { BrowserTab, css }
import server/scenarios { TestClient, wait }
import ../share/plans { at, biscuit, bone, chew }
import ../share/scoops
import ./board
import ./history
import ./main { play }
import ./meals
import ./scenes { Home, a_week_on, home_with_rex, set_clock }
import ./treats

with scenarios

const warning = "The portion has just changed to ½ scoop."

// Ann claims Breakfast at 1 and leaves her page open. Bo's Bone then cuts it to ½.
fn breakfast_cut() -> (Home, TestClient, BrowserTab) {
  home = a_week_on("09:50")
  (bo, tab) = (home.add("Bo"), home.ann.open_tab("/"))
  tab.click("Claim Breakfast")
  _ = home.log_treat(bo, bone)
  wait(5s)
  (home, bo, tab)
}

test "a feeder is stopped over a cut, even once the next meal has opened" with test_tabs {
  play(() => {
    (home, _, tab) = breakfast_cut()
    set_clock(each("10:52", "11:07"), day: 8)
    wait(5s)
    tab.click("I served ½ scoop")
    expect home.today().totals.meals == 0 and tab.has_text(css("body"), warning)
    tab.click("I served ½ scoop")
    expect home.today().totals.meals == 4
  })
}

type Event = nothing | next_meal_opens | cut_to_nothing | uncut | new_plan | new_zone | midnight

// Each of these leaves Breakfast claimed at ½, and gives the page time to show every step.
fn happen(event: Event, home: Home, bo: TestClient) {
  match event {
    :nothing => {}
    :next_meal_opens => set_clock("11:07", day: 8)
    :cut_to_nothing => {
      mistake = home.log_treat(bo, chew)
      wait(5s)
      bo.send(Server.treats.take_back(mistake))
    }
    :uncut => {
      home.change_plan(plan => { plan.allowance = 40 })
      wait(5s)
      home.change_plan(plan => { plan.allowance = 24 })
    }
    :new_plan => home.change_plan(plan => { plan.mealtimes[2].time = at("10:00") })
    :new_zone => home.move_to("Etc/GMT-3")
    :midnight => set_clock("00:05", day: 9)
  }

  wait(5s)
}

test "whatever happens to the day after a cut, its feeder is stopped just once" with test_tabs {
  set_time_limit(5m)
  play(() => {
    (home, bo, tab) = breakfast_cut()
    (event, is_before_press) = (each(Event.all), each(true, false))
    if is_before_press { happen(event, home, bo) }
    tab.click("I served ½ scoop")
    expect tab.has_text(css("body"), warning)

    if not is_before_press { happen(event, home, bo) }
    tab.click("I served ½ scoop")
    card = copy bo.send(Server.board.today())[0].pets[0]
    expect (card.yesterday.if_logged() else card.today).totals.meals == 4
  })
}

test "a feeder isn't stopped over a portion that they were never asked to serve" with test_tabs {
  play(() => {
    (home, _, tab) = breakfast_cut()
    tab.click("Give it back")
    if each(false, true) { set_clock("10:30", day: 8) }
    _ = home.log_treat(home.ann, biscuit)
    wait(5s)
    tab.click(css(".banner button"))
    tab.click("I served ¼ scoop")
    expect home.today().totals.meals == 2
  })
}

test "a feeder is stopped once if a treat shrinks the portion that they're measuring"
    with test_tabs {
  play(() => {
    home = home_with_rex()
    tab = home.add("Bo").open_tab("/")
    tab.click("Claim Breakfast")
    _ = home.log_treat(home.ann, bone)
    wait(3s)
    tab.click("I served ½ scoop")
    expect tab.has_text(css("body"), warning)
    tab.click("I served ½ scoop")
    expect tab.texts(css(".legend li")) == ["Meals ½", "Treats 2½"]
  })
}

test "a feeder is only stopped once if a treat overtakes their confirmation" with test_tabs {
  play(() => {
    home = home_with_rex()
    tab = home.add("Bo").open_tab("/")
    tab.click("Claim Breakfast")
    tab.set_network(:late_request(2s))
    tab.click("I served 1 scoop")
    _ = home.log_treat(home.ann, bone)
    wait(10s)
    expect tab.has_text(css("body"), warning)
    tab.set_network(:ok)
    tab.click("I served ½ scoop")
    expect tab.is_visible("Yes, Rex has eaten")
  })
}

test "a feeder is told that their portion has shrunk, even if their page reloads" with test_tabs {
  play(() => {
    home = home_with_rex()
    tab = home.add("Bo").open_tab("/")
    tab.click("Claim Breakfast")
    _ = home.log_treat(home.ann, bone)
    tab.reload()
    expect tab.is_visible("Breakfast has been cut from 1 scoop to ½ scoop.")
  })
}

// What the feeder is doing as a treat is logged.
type Doing = waiting | confirming | reloading | browsing

test "whatever a feeder is doing, they're told of each cut, and stopped no more than once"
    with test_tabs {
  play(() => {
    home = home_with_rex()
    tab = home.add("Bo").open_tab("/")
    tab.click("Claim Breakfast")
    for _ in 0..4 { _ = home.log_treat(home.ann, chew) }
    set_clock(each("09:05", "11:05"))  // By the second of these, lunch has the banner.
    wait(10s)

    var doing = Doing.waiting
    for (shown, cut) in [("1", "¾"), ("¾", "½")] {
      doing = each(:waiting, :confirming, :reloading, :browsing)
      if doing is :browsing { tab.click("History") }
      if doing is :confirming {
        tab.set_network(:late_request(2s))
        tab.click("I served {shown} scoop")
      }

      for _ in 0..2 { _ = home.log_treat(home.ann, biscuit) }
      wait(10s)
      tab.set_network(:ok)
      if doing is :reloading { tab.reload() }
      if doing is :browsing { tab.click("Today") }
      expect tab.is_visible("Breakfast has been cut from 1 scoop to {cut} scoop.")
    }

    // Only someone who hasn't touched the page since the cut is stopped.
    tab.click("I served ½ scoop")
    if doing is :waiting {
      expect tab.has_text(css("body"), warning)
      tab.click("I served ½ scoop")
    }

    expect home.today().totals.meals == 4
  })
}

// Breakfast and lunch are served, Bo claims a dinner of 1 scoop, and Ann then logs some chews.
fn dinner_cut_by(chews: Int) -> (Home, TestClient) {
  home = home_with_rex()
  bo = home.add("Bo")
  home.feed(home.ann, "Breakfast")
  set_clock("13:00")
  home.feed(home.ann, "Lunch")
  set_clock("18:00")
  bo.send(Server.meals.claim_meal(home.meal("Dinner")))
  for _ in 0..chews { _ = home.log_treat(home.ann, chew) }
  (home, bo)
}

test "a feeder records the whole dinner that they had served before a treat cut it" with test_tabs {
  play(() => {
    (home, bo) = dinner_cut_by(1)
    tab = bo.open_tab("/")
    expect tab.is_visible("Dinner has been cut from 1 scoop to ½ scoop.")
    expect tab.is_visible("Serve Rex ½ scoop")
    expect bo.send(Server.meals.confirm(home.meal("Dinner"), 8)) fails e
      and e.message.starts_with(warning)

    tab.reload()
    tab.click("I had already served more")
    tab.click("Record it")
    expect tab.texts(css(".meals .amount")) == ["1 scoop", "1 scoop", "1 scoop"]
    expect tab.texts(css(".legend li")) == ["Meals 3", "Treats ½"]
    expect tab.texts(css(".left-today dd")) == ["0 scoops", "½ scoop over"]

    past = home.ann.open_tab("/history")
    expect past.is_visible("Fed by Bo at 6:00 PM")
    expect past.texts(css("tbody td")) == ["Mon, Mar 1", "3", "½", "½ over"]
  })
}

test "a dinner that was cut to nothing can be recorded, and undone" with test_tabs {
  play(() => {
    tab = dinner_cut_by(2).1.open_tab("/")
    expect tab.is_visible("Don't fill the bowl")
    tab.click("I had already served more")
    tab.type("What you served", "¾ scoop")
    tab.click("Record it")
    expect tab.texts(css(".legend li")) == ["Meals 2¾", "Treats 1"]
    expect tab.texts(css(".left-today dd")) == ["0 scoops", "¾ scoop over"]

    set_clock("18:10")
    tab.click("Undo Dinner")
    tab.click("It wasn't served")
    expect tab.is_visible("Nothing left for it")
    expect tab.texts(css(".left-today dd")) == ["0 scoops", "of 3 scoops"]
  })
}

test "only its claimer records more of a meal, in quarters, and up to what it was cut from" {
  play(() => {
    (home, bo) = dinner_cut_by(0)
    dinner = home.meal("Dinner")
    expect bo.send(Server.meals.record_more(dinner, 8)) fails e
      and e.message == "Dinner has its whole portion, so confirm it as usual."

    _ = home.log_treat(home.ann, chew)
    for portion in [10, 7, 4, 2, 0, -2] {
      expect bo.send(Server.meals.record_more(dinner, portion)) fails e
        and e.message == "Choose from ¾ to 1 scoop, in whole quarters."
    }

    expect home.ann.send(Server.meals.record_more(dinner, 8)) fails e
      and e.message == "Bo has already claimed Dinner."
    expect home.today().meals[2].phase is :claimed(_) and home.today().meals[2].portion == 4
  })
}

test "yesterday's dinner is recorded against yesterday's allowance" with test_tabs {
  play(() => {
    (home, bo) = dinner_cut_by(2)
    set_clock("07:00", day: 2)
    home.change_plan(plan => { plan.allowance = 48 })
    tab = bo.open_tab("/")
    tab.click("I had already served more")
    tab.click("Record it")
    expect tab.texts(css(".left-today dd")) == ["6 scoops", "of 6 scoops"]
    expect tab.texts(css(".meals .amount")) == ["2 scoops", "2 scoops", "2 scoops"]
    expect bo.send(Server.board.today())[0].pets[0].yesterday.if_logged()?.totals.allowance == 24
    tab.click("History")
    expect tab.texts(css("tbody tr:last-child td")) == ["Mon, Mar 1", "3", "1", "1 over"]
  })
}

test "a meal is recorded once, at the size that won, if it races a confirmation and a treat" {
  play(() => {
    (home, bo) = dinner_cut_by(1)
    simulate(only: [], () => {
      replies = tasks.map_index(3, i => match i {
        0 => bo.post_call(Server.meals.record_more(home.meal("Dinner"), 8))
        1 => bo.post_call(Server.meals.confirm(home.meal("Dinner"), 4))
        else => home.ann.post_call(Server.treats.log(home.rex, chew))
      })

      (worked, totals) = (replies.map(reply => reply.status() == 200), home.today().totals)
      expect worked[0] != worked[1] and totals.treats == 8
      expect totals.meals == if worked[0] { 24 } else { 20 }
    })
  })
}

type Cause = treats | diet
type Return = at_once | after_reload | next_morning

test "however a meal is cut, and whenever its feeder comes back, they can record what they served"
    with test_tabs {
  set_time_limit(5m)
  play(() => {
    (home, bo) = dinner_cut_by(0)
    tab = bo.open_tab("/")
    expect not tab.is_visible("I had already served more")

    (cut, served) = each((0, 2), (0, 8), (2, 4), (2, 6), (4, 6), (6, 8))
    match each(Cause.treats, :diet) {
      :treats => for _ in cut..8 { _ = home.log_treat(home.ann, biscuit) }
      :diet => home.change_plan(plan => { plan.allowance = 16 + cut })
    }

    match each(Return.at_once, :after_reload, :next_morning) {
      :at_once => {}
      :after_reload => tab.reload()
      :next_morning => set_clock("07:00", day: 2)
    }

    wait(10s)
    expect not home.ann.open_tab("/").is_visible("I had already served more")
    tab.click("I had already served more")
    expect tab.texts(css("dialog option"))
      == ["¼", "½", "¾", "1"][cut / 2..].map(it => "{it} scoop")
    tab.type("What you served", scoops.text(served))
    tab.click("Record it")

    past = bo.send(Server.history.fortnight(home.rex, none))
    :logged(day) =
      (past else panic("Rex has no history")).entries[0].day else panic("nothing was logged")
    expect day.meals[2].phase is :fed(serving) and serving.bowl.served.is_you
    expect day.totals.meals == 16 + served and day.totals.over == served - cut
  })
}

test "the form for having served more can be canceled, and starts at the whole portion"
    with test_tabs {
  play(() => {
    home = a_week_on("08:00")
    tab = home.ann.open_tab("/")
    tab.click("Claim Breakfast")
    tab.click("Log Bone")
    tab.click("I had already served more")
    expect tab.attribute(css("dialog"), "aria-label") == "Record Breakfast"
    expect tab.texts(css("dialog h2")) == ["How much had you served?"]
    expect tab.texts(css("dialog option")) == ["¾ scoop", "1 scoop"]
    tab.click("Cancel")
    expect not tab.is_visible("Record it") and tab.is_visible("Serve Rex ½ scoop")

    tab.click("I had already served more")
    tab.click("Record it")
    expect not tab.is_visible("Record it") and tab.is_visible("Yes, Rex has eaten")
    expect home.today().totals.meals == 8
    expect tab.texts(css(".left-today dd")) == ["0 scoops", "½ scoop over"]
  })
}
