import tasks
import test_server { NetworkMode }
import test_tabs { css }
import server/scenarios { becomes_true, wait }
import ../share/plans { at, biscuit, bone, chew, three_meals }
import ./main { play }
import ./meals
import ./pets
import ./scenes { a_week_on, home_with_rex, march, set_clock }

with scenarios

test "everyone's treats come out of the meals that are still to come" with test_tabs {
  play(() => {
    home = home_with_rex()
    home.feed(home.ann, "Breakfast")
    (ann, bo) = (home.ann.open_tab("/"), home.add("Bo").open_tab("/"))
    ann.click("Log Chew")
    bo.click("Log Biscuit")

    // 3 - 1 - ½ - ⅛ leaves 1⅜, which has five whole quarters.
    expect bo.texts(css(".left-today dd")) == ["1⅜ scoops", "of 3 scoops"]
    expect bo.texts(css(".next-portion dd")) == ["¾ scoop", "Lunch, 1:00 PM"]
    expect bo.texts(css(".meals .amount")) == ["1 scoop", "¾ scoop", "½ scoop"]
    expect bo.texts(css(".treats small")) == ["From you at 9:00 AM", "From Ann at 9:00 AM"]
    expect bo.texts(css(".treats .amount")) == ["⅛ scoop", "½ scoop"]
    expect bo.texts(css(".legend li")) == ["Meals 1", "Treats ⅝", "Left 1⅜"]
    for (part, eighths) in [("meals", 8), ("treats", 5), ("left", 11)] {
      expect bo.attribute(css(".allowance-bar .fill-{part}"), "style") == "flex-grow: {eighths};"
    }

    bo.click("Undo")
    expect bo.texts(css(".meals .amount")) == ["1 scoop", "¾ scoop", "¾ scoop"]
  })
}

test "treats that go over the allowance leave no meal to claim, or to miss" with test_tabs {
  play(() => {
    home = home_with_rex()
    for kind in [bone, chew, biscuit] { _ = home.log_treat(home.ann, kind) }
    set_clock("10:30")
    tab = home.ann.open_tab("/")
    expect tab.texts(css(".left-today dd")) == ["0 scoops", "⅛ scoop over"]
    expect tab.is_visible("No meal for now") and tab.count(css(".banner button")) == 0
    expect not tab.is_visible("Missed")
    expect home.ann.send(Server.meals.claim_meal(home.meal("Breakfast"))) fails e
      and e.message.contains("nothing left")

    set_clock("00:00", day: 2)
    expect becomes_true(5s, () => tab.texts(css(".left-today dd")) == ["3 scoops", "of 3 scoops"])
  })
}

test "a meal that treats had emptied is shown as missed once they're taken back" with test_tabs {
  play(() => {
    home = home_with_rex()
    given = [bone, chew].map(kind => home.log_treat(home.ann, kind))
    set_clock("10:15")
    for treat in given { home.ann.send(Server.treats.take_back(treat)) }
    tab = home.ann.open_tab("/")
    expect tab.texts(css(".words p")) == ["No, Rex missed a meal", "Breakfast was due at 8:00 AM."]
    expect tab.texts(css(".meals .amount")) == ["0 scoops", "1 scoop", "1 scoop"]
  })
}

test "a treat is taken back by whoever logged it or an owner, until the next day is over"
    with test_tabs {
  play(() => {
    home = home_with_rex()
    (bo, cy) = (home.add("Bo"), home.add("Cy"))
    given = [biscuit, chew, bone].map(kind => home.log_treat(bo, kind))
    expect cy.open_tab("/").count(css(".treats button")) == 0
    expect cy.send(Server.treats.take_back(given[0])) fails e and e.kind is :forbidden
    bo.open_tab("/").click("Undo Chew from you at 9:00 AM")
    home.ann.open_tab("/").click("Undo Bone from Bo at 9:00 AM")
    expect home.today().treats.map(treat => treat.name) == ["Biscuit"]

    set_clock("00:00", day: 3)
    expect bo.send(Server.treats.take_back(given[0])) fails e and e.message.contains("another day")
  })
}

test "treats that several people log at once are all counted" {
  play(() => {
    home = home_with_rex()
    people = ["Bo", "Cy", "Di"].map(name => home.add(name))
    simulate(only: [], () => {
      _ = tasks.map_index(people.size, i => people[i].post_call(Server.treats.log(home.rex, chew)))
      expect home.today().totals.treats == 12
    })
  })
}

test "two presses with no pause log two treats" with test_tabs {
  play(() => {
    tab = a_week_on("09:00").ann.open_tab("/")
    tab.double_click("Log Biscuit")
    expect tab.count(css(".treats li")) == 2
    expect tab.texts(css(".left-today dd")) == ["2¾ scoops", "of 3 scoops"]
    expect tab.texts(css(".meals .amount")) == ["1 scoop", "1 scoop", "¾ scoop"]
  })
}

test "four presses a second apart log four treats, though each reply takes longer" with test_tabs {
  play(() => {
    tab = a_week_on("09:00").ann.open_tab("/")
    for _ in 0..4 {
      tab.set_network(:late_reply(1.5s), optional: true)
      tab.click("Log Biscuit")
      wait(1s)
    }

    expect tab.is_visible("Saving…")
    wait(10s)
    expect tab.count(css(".treats li")) == 4 and not tab.is_visible("Saving…")
    expect tab.texts(css(".left-today dd")) == ["2½ scoops", "of 3 scoops"]
    expect tab.texts(css(".meals .amount")) == ["1 scoop", "¾ scoop", "¾ scoop"]
  })
}

test "whatever the connection does, each press logs one treat, even if the screen is then left"
    with test_tabs {
  set_time_limit(5m)
  play(() => {
    home = a_week_on("09:00")
    (screen, other) = each(("/", "History"), ("/history", "Today"))
    (tab, pause) = (home.ann.open_tab(screen), each(600ms, 3s))
    fault: NetworkMode = each(
      :late_request(5s),
      :late_reply(5s),
      :lost_request(2),
      :lost_reply(2),
      :repeat(2s),
      :offline,
    )
    for name in ["Biscuit", "Biscuit", "Chew", "Biscuit"] {
      tab.set_network(fault, optional: true)
      tab.click("Log {name}")
      wait(pause)
    }

    tab.set_network(:ok)
    tab.click(other)
    wait(1m)
    expect home.today().treats.map(treat => treat.name) == ["Biscuit", "Chew", "Biscuit", "Biscuit"]
  })
}

test "a treat's Undo isn't lost while the next treat is being saved" with test_tabs {
  play(() => {
    home = a_week_on("09:00")
    tab = home.ann.open_tab("/")
    tab.click("Log Bone")
    tab.set_network(:late_reply(1.5s))
    tab.click("Log Biscuit")
    tab.click("Undo")
    wait(10s)
    expect home.today().treats.map(treat => treat.name) == ["Biscuit"]
  })
}

test "the page tells of each treat that can't be saved, even once a later one has been"
    with test_tabs {
  play(() => {
    home = a_week_on("09:00")
    tab = home.ann.open_tab("/")
    is_outage = each(false, true)
    tab.set_network(if is_outage { :offline } else { :late_request(1.5s) })
    for _ in 0..2 {
      tab.click("Log Bone")
      wait(600ms)
    }

    if is_outage {
      wait(2m)
      tab.set_network(:ok)
      wait(10s)
    } else {
      home.change_plan(plan => plan.treat_kinds.retain(kind => kind.id != bone))
      wait(5s)
    }

    tab.click("Log Biscuit")
    wait(1m)
    expect home.today().treats.map(treat => treat.name) == ["Biscuit"]
    expect tab.texts(css("[data-kind=error]")).count(it => it.contains("Bone wasn't logged.")) == 2
  })
}

test "a treat is counted once, even if the server crashes or its disk fails" {
  play(() => {
    home = home_with_rex()
    same_call = home.ann.with_header("idempotency-key", "one-chew")
    _ = simulate(() => same_call.post_call(Server.treats.log(home.rex, chew)))
    _ = home.log_treat(same_call, chew)
    expect home.today().treats.size == 1
  })
}

test "a one-off treat takes a day over its allowance, and leftovers bring it back" with test_tabs {
  play(() => {
    home = a_week_on("07:00")
    for (name, clock) in [("Breakfast", "08:00"), ("Lunch", "13:00"), ("Dinner", "18:00")] {
      set_clock(clock, day: 8)
      home.feed(home.ann, name)
    }

    tab = home.add("Bo").open_tab(each("/", "/history"))
    tab.click("Something else")
    tab.type("What it was", "Toast crust")
    tab.type("What it counts for", "3")
    tab.click("Log it")
    expect tab.texts(css(".treats div > *")) == ["Toast crust", "From you at 6:00 PM"]
    expect home.today().totals.over == 3
    expect home.ann.send(Server.pets.profile(home.rex)).plan == three_meals()

    tab.click("Note leftovers of Dinner on Monday")
    tab.type("What was left", "4")
    tab.click("Note it")
    tab.visit("/")
    expect tab.texts(css(".legend li")) == ["Meals 2½", "Treats ⅜", "Set aside ⅛"]
    expect tab.texts(css(".left-today dd")) == ["0 scoops", "of 3 scoops"]
    tab.visit("/history")
    expect tab.texts(css("tbody td"))[..4] == ["Mon, Mar 8", "2½", "⅜", ""]
    expect tab.texts(css(".chart .total")).last() == "2⅞"
  })
}

test "a one-off treat is held to a kind's limits, and needs no kinds on the plan" with test_tabs {
  play(() => {
    home = a_week_on("12:00")
    home.change_plan(plan => plan.treat_kinds.clear())
    tab = home.ann.open_tab("/")
    tab.click("Something else")
    tab.type("What it was", " ")
    tab.click("Log it")
    expect tab.is_visible("Enter a name of up to 40 characters.")

    longest = "x".repeat(40)
    for (name, worth, status) in [
      ("", 2, 400),
      (" ", 2, 400),
      ("{longest}x", 2, 400),
      ("Crust", 33, 400),
      ("Crust", -1, 400),
      ("Chew", 0, 200),
      (longest, 32, 200),
    ] {
      given = "\{\"one_off\": [\"{name}\", {worth}]\}"
      body = "\{\"pet_id\": \"{home.rex}\", \"given\": {given}, \"when\": null\}"
      expect home.ann.post("/_calls/treats/record", body).status() == status
    }

    expect home.today().treats.map(treat => treat.worth) == [32, 0]
  })
}

test "each treat counts toward its own day's hundred" {
  play(() => {
    home = a_week_on("12:00")
    sunday = some(When { date: march(7), time: at("20:00") })
    for (when, whose) in [(sunday, "yesterday's"), (none, "today's")] {
      logging = Server.treats.record(home.rex, :one_off("Pea", 0), when)
      for _ in 0..100 { _ = home.ann.send(logging) }
      expect home.ann.send(Server.treats.record(home.rex, :kind(chew), when)) fails e
        and e.message == "A day has room for 100 treats, and {whose} is full."
    }
  })
}
