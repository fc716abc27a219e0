import tasks
import test_tabs { css }
import server/scenarios { TestClient, becomes_true, kill, start, wait }
import ../share/plans { biscuit, bone, chew }
import ./history
import ./main { play }
import ./scenes { Home, home_with_rex, set_clock, sitter_until }
import ./treats
import ./board

with scenarios

test "a sitter claims and confirms a meal, while the family watches" with test_tabs {
  play(() => {
    home = home_with_rex()
    (sam, bo) = (home.add("Sam", sitter_until(1)).open_tab("/"), home.add("Bo").open_tab("/"))
    sam.click("Claim Breakfast")
    expect sam.is_visible("Serve Rex 1 scoop")
    expect becomes_true(3s, () => bo.is_visible("Sam is feeding Rex now"))
    expect bo.count(css(".banner button")) == 0
    expect bo.texts(css(".next-portion dd")) == ["1 scoop", "Breakfast, 8:00 AM"]

    set_clock("09:05")
    sam.click("I served 1 scoop")
    expect becomes_true(3s, () => bo.is_visible("Yes, Rex has eaten"))
    expect bo.is_visible("Fed by Sam at 9:05 AM") and not bo.is_visible("Undo Breakfast")
    expect bo.texts(css(".legend li")) == ["Meals 1", "Left 2"]
    expect bo.texts(css(".next-portion dd")) == ["1 scoop", "Lunch, 1:00 PM"]
  })
}

test "of two people who both see a meal as free, the second is told who got it" with test_tabs {
  play(() => {
    home = home_with_rex()
    (bo, cy) = (home.add("Bo").open_tab("/"), home.add("Cy").open_tab("/"))

    // Cy presses first, on a slow connection, and Bo's request overtakes theirs.
    cy.set_network(:late_request(2s))
    cy.click("Claim Breakfast")
    bo.click("Claim Breakfast")
    expect becomes_true(10s, () => cy.is_visible("Bo has already claimed Breakfast."))
    expect cy.is_visible("Bo is feeding Rex now") and bo.is_visible("Serve Rex 1 scoop")
  })
}

test "four people claim at once, and the three who lose are given the winner's name" {
  play(() => {
    (home, names) = (home_with_rex(), ["Bo", "Cy", "Di", "Ed"])
    people = names.map(name => home.add(name))
    simulate(only: [], () => {
      claiming = Server.meals.claim_meal(home.meal("Breakfast"))
      replies = tasks.map_index(people.size, i => people[i].post_call(claiming))
      winner = names[replies.find_where(reply => reply.status() == 200) else panic("nobody won")]
      expect replies.count(reply => reply.contains("{winner} has already claimed")) == 3
      expect home.today().meals[0].phase is :claimed(by) and by.name == winner
    })
  })
}

test "a claim is made once whatever the network does, and outlasts a restart" with test_tabs {
  play(() => {
    tab = home_with_rex().ann.open_tab("/")
    tab.set_network(each(:lost_request(1), :lost_reply(1), :repeat(5s)))
    tab.click("Claim Breakfast")
    wait(45s)
    expect not tab.has_text(css("body"), "already claimed")
    kill()
    start([])
    tab.set_network(:ok)
    tab.reload()
    tab.click("I served 1 scoop")
    expect tab.is_visible("Yes, Rex has eaten")
  })
}

test "nobody else confirms a claim, and family can only release it once it has stalled"
    with test_tabs {
  play(() => {
    home = home_with_rex()
    (bo, cy, breakfast) = (home.add("Bo"), home.add("Cy"), home.meal("Breakfast"))
    set_clock("09:10")
    bo.send(Server.meals.claim_meal(breakfast))
    expect home.ann.send(Server.meals.confirm(breakfast, 8)) fails e
      and e.message == "Bo has already claimed Breakfast."

    set_clock("09:24")
    releasing = Server.meals.reopen(breakfast, Seen.of(home.today().meals[0].taken))
    expect cy.send(releasing) fails e and e.kind is :forbidden

    set_clock("09:26")
    tab = cy.open_tab("/")
    expect tab.is_visible("Maybe. Ask Bo") and bo.open_tab("/").is_visible("Did you feed Rex?")
    tab.click("Release the claim")
    tab.click("It wasn't served")
    tab.click("Claim Breakfast")
    expect bo.send(Server.meals.confirm(breakfast, 8)) fails e
      and e.message == "Cy has already claimed Breakfast."
  })
}

test "a release that arrives after the confirmation doesn't undo it" {
  play(() => {
    home = home_with_rex()
    (bo, breakfast) = (home.add("Bo"), home.meal("Breakfast"))
    bo.send(Server.meals.claim_meal(breakfast))
    releasing = Server.meals.reopen(breakfast, Seen.of(home.today().meals[0].taken))
    bo.send(Server.meals.confirm(breakfast, 8))
    expect home.ann.send(releasing) fails e and e.code == "changed_elsewhere"
  })
}

test "an owner can undo someone's confirmation, and family can't" with test_tabs {
  play(() => {
    home = home_with_rex()
    home.feed(home.add("Bo"), "Breakfast")
    set_clock("10:30")
    undoing = Server.meals.reopen(home.meal("Breakfast"), Seen.of(home.today().meals[0].taken))
    expect home.add("Cy").send(undoing) fails e and e.kind is :forbidden

    tab = home.ann.open_tab("/")
    tab.click("Undo Breakfast")
    tab.click("It wasn't served")
    expect tab.texts(css(".legend li")) == ["Set aside 1", "Left 2"]
    tab.click("Claim Breakfast late")
    expect tab.texts(css(".meals .amount")) == ["1 scoop", "1 scoop", "1 scoop"]
  })
}

test "a late meal that's given back is set aside in full again, even after a restart" {
  play(() => {
    home = home_with_rex()
    set_clock("10:30")
    treat = home.log_treat(home.ann, bone)
    home.ann.send(Server.meals.claim_meal(home.meal("Breakfast")))
    expect home.today().meals[0].portion == 4

    kill()
    start([])
    home.ann.send(Server.meals.reopen(home.meal("Breakfast"), Seen.of(home.today().meals[0].taken)))
    home.ann.send(Server.treats.take_back(treat))
    expect home.today().totals.set_aside == 8 and home.today().totals.left == 16
  })
}

test "a meal can't be claimed outside its hours, or for another day" {
  play(() => {
    home = home_with_rex()
    set_clock("11:00", day: 3)
    refusals = [
      (home.meal("Breakfast"), "It's too late for Breakfast."),
      (home.meal("Dinner"), "It's too early for Dinner."),
      (home.meal("Brunch"), "That meal is no longer on the plan."),
      (home.meal("Lunch", 2), "That's for another day."),
      (home.meal("Lunch", 4), "That's for another day."),
    ]

    for (slot, reason) in refusals {
      expect home.ann.send(Server.meals.claim_meal(slot)) fails e and e.message.starts_with(reason)
    }
  })
}

// Breakfast and lunch are served, Bo claims a dinner of 1 scoop, and Ann then logs some chews.
fn dinner_cut_by(chews: Int) -> (Home, TestClient) {
  home = home_with_rex()
  bo = home.add("Bo")
  home.feed(home.ann, "Breakfast")
  set_clock("13:00")
  home.feed(home.ann, "Lunch")
  set_clock("18:00")
  bo.send(Server.meals.claim_meal(home.meal("Dinner")))
  for _ in 0..chews { _ = home.log_treat(home.ann, chew) }
  (home, bo)
}

test "a feeder records the whole dinner that they had served before a treat cut it" with test_tabs {
  play(() => {
    (home, bo) = dinner_cut_by(1)
    tab = bo.open_tab("/")
    expect tab.is_visible("Dinner has been cut from 1 scoop to ½ scoop.")
    expect tab.is_visible("Serve Rex ½ scoop")
    expect bo.send(Server.meals.confirm(home.meal("Dinner"), 8)) fails e
      and e.message.starts_with("The portion has just changed to ½ scoop.")

    tab.reload()
    tab.click("I had already served more")
    tab.click("Record it")
    expect tab.texts(css(".meals .amount")) == ["1 scoop", "1 scoop", "1 scoop"]
    expect tab.texts(css(".legend li")) == ["Meals 3", "Treats ½"]
    expect tab.texts(css(".left-today dd")) == ["0 scoops", "½ scoop over"]

    past = home.ann.open_tab("/history")
    expect past.is_visible("Fed by Bo at 6:00 PM")
    expect past.texts(css("tbody td")) == ["Mon, Mar 1", "3", "½", "½ over"]
  })
}

test "a dinner that was cut to nothing can be recorded, and undone" with test_tabs {
  play(() => {
    tab = dinner_cut_by(2).1.open_tab("/")
    expect tab.is_visible("Don't fill the bowl")
    tab.click("I had already served more")
    tab.type("What you served", "¾ scoop")
    tab.click("Record it")
    expect tab.texts(css(".legend li")) == ["Meals 2¾", "Treats 1"]
    expect tab.texts(css(".left-today dd")) == ["0 scoops", "¾ scoop over"]

    set_clock("18:10")
    tab.click("Undo Dinner")
    tab.click("It wasn't served")
    expect tab.is_visible("Nothing left for it")
    expect tab.texts(css(".left-today dd")) == ["0 scoops", "of 3 scoops"]
  })
}

test "only its claimer records more of a meal, in quarters, and up to what it was cut from" {
  play(() => {
    (home, bo) = dinner_cut_by(0)
    dinner = home.meal("Dinner")
    expect bo.send(Server.meals.record_more(dinner, 8)) fails e
      and e.message == "Dinner has its whole portion, so confirm it as usual."

    _ = home.log_treat(home.ann, chew)
    for portion in [10, 7, 4, 2, 0, -2] {
      expect bo.send(Server.meals.record_more(dinner, portion)) fails e
        and e.message == "Choose from ¾ to 1 scoop, in whole quarters."
    }

    expect home.ann.send(Server.meals.record_more(dinner, 8)) fails e
      and e.message == "Bo has already claimed Dinner."
    expect home.today().meals[2].phase is :claimed(_) and home.today().meals[2].portion == 4
  })
}

test "yesterday's dinner is recorded against yesterday's allowance" with test_tabs {
  play(() => {
    (home, bo) = dinner_cut_by(2)
    set_clock("07:00", day: 2)
    home.change_plan(plan => { plan.allowance = 48 })
    tab = bo.open_tab("/")
    tab.click("I had already served more")
    tab.click("Record it")
    expect tab.texts(css(".left-today dd")) == ["6 scoops", "of 6 scoops"]
    expect tab.texts(css(".meals .amount")) == ["2 scoops", "2 scoops", "2 scoops"]
    expect bo.send(Server.board.today())[0].pets[0].yesterday?.totals.allowance == 24
    tab.click("History")
    expect tab.texts(css("tbody tr:last-child td")) == ["Mon, Mar 1", "3", "1", "1 over"]
  })
}

test "a meal is recorded once, at the size that won, if it races a confirmation and a treat" {
  play(() => {
    (home, bo) = dinner_cut_by(1)
    simulate(only: [], () => {
      replies = tasks.map_index(3, i => match i {
        0 => bo.post_call(Server.meals.record_more(home.meal("Dinner"), 8))
        1 => bo.post_call(Server.meals.confirm(home.meal("Dinner"), 4))
        else => home.ann.post_call(Server.treats.log(home.rex, chew))
      })

      (worked, totals) = (replies.map(reply => reply.status() == 200), home.today().totals)
      expect worked[0] != worked[1] and totals.treats == 8
      expect totals.meals == if worked[0] { 24 } else { 20 }
    })
  })
}

type Cause = treats | diet
type Return = at_once | after_reload | next_morning

test "however a meal is cut, and whenever its feeder comes back, they can record what they served"
    with test_tabs {
  set_time_limit(5m)
  play(() => {
    (home, bo) = dinner_cut_by(0)
    tab = bo.open_tab("/")
    expect not tab.is_visible("I had already served more")

    (cut, served) = each((0, 2), (0, 8), (2, 4), (2, 6), (4, 6), (6, 8))
    match each(Cause.treats, :diet) {
      :treats => for _ in cut..8 { _ = home.log_treat(home.ann, biscuit) }
      :diet => home.change_plan(plan => { plan.allowance = 16 + cut })
    }

    match each(Return.at_once, :after_reload, :next_morning) {
      :at_once => {}
      :after_reload => tab.reload()
      :next_morning => set_clock("07:00", day: 2)
    }

    wait(10s)
    expect not home.ann.open_tab("/").is_visible("I had already served more")
    tab.click("I had already served more")
    expect tab.texts(css("dialog option"))
      == ["¼", "½", "¾", "1"][cut / 2..].map(it => "{it} scoop")
    tab.type("What you served", scoops.text(served))
    tab.click("Record it")

    past = bo.send(Server.history.fortnight(home.rex, none))
    day = past?.entries[0].day else panic("Rex has no history")
    expect day.meals[2].phase is :fed(by) and by.is_you
    expect day.totals.meals == 16 + served and day.totals.over == served - cut
  })
}
