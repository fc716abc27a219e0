import tasks
import test_tabs { css }
import server/scenarios { becomes_true, kill, start, wait }
import ../share/plans { bone }
import ./main { play }
import ./scenes { home_with_rex, set_clock, sitter_until }
import ./treats

with scenarios

test "a sitter claims and confirms a meal, while the family watches" with test_tabs {
  play(() => {
    home = home_with_rex()
    (sam, bo) = (home.add("Sam", sitter_until(1)).open_tab("/"), home.add("Bo").open_tab("/"))
    sam.click("Claim Breakfast")
    expect sam.is_visible("Serve Rex 1 scoop")
    expect becomes_true(3s, () => bo.is_visible("Sam is feeding Rex now"))
    expect bo.count(css(".banner button")) == 0
    expect bo.texts(css(".next-portion dd")) == ["1 scoop", "Breakfast, 8:00 AM"]

    set_clock("09:05")
    sam.click("I served 1 scoop")
    expect becomes_true(3s, () => bo.is_visible("Yes, Rex has eaten"))
    expect bo.is_visible("Fed by Sam at 9:05 AM") and not bo.is_visible("Undo Breakfast")
    expect bo.texts(css(".legend li")) == ["Meals 1", "Left 2"]
    expect bo.texts(css(".next-portion dd")) == ["1 scoop", "Lunch, 1:00 PM"]
  })
}

test "of two people who both see a meal as free, the second is told who got it" with test_tabs {
  play(() => {
    home = home_with_rex()
    (bo, cy) = (home.add("Bo").open_tab("/"), home.add("Cy").open_tab("/"))

    // Cy presses first, on a slow connection, and Bo's request overtakes theirs.
    cy.set_network(:late_request(2s))
    cy.click("Claim Breakfast")
    bo.click("Claim Breakfast")
    expect becomes_true(10s, () => cy.is_visible("Bo has already claimed Breakfast."))
    expect cy.is_visible("Bo is feeding Rex now") and bo.is_visible("Serve Rex 1 scoop")
  })
}

test "four people claim at once, and the three who lose are given the winner's name" {
  play(() => {
    (home, names) = (home_with_rex(), ["Bo", "Cy", "Di", "Ed"])
    people = names.map(name => home.add(name))
    simulate(only: [], () => {
      claiming = Server.meals.claim_meal(home.meal("Breakfast"))
      replies = tasks.map_index(people.size, i => people[i].post_call(claiming))
      winner = names[replies.find_where(reply => reply.status() == 200) else panic("nobody won")]
      expect replies.count(reply => reply.contains("{winner} has already claimed")) == 3
      expect home.today().meals[0].phase is :claimed(held) and held.by.name == winner
    })
  })
}

test "a claim is made once whatever the network does, and outlasts a restart" with test_tabs {
  play(() => {
    tab = home_with_rex().ann.open_tab("/")
    tab.set_network(each(:lost_request(1), :lost_reply(1), :repeat(5s)))
    tab.click("Claim Breakfast")
    wait(45s)
    expect not tab.has_text(css("body"), "already claimed")
    kill()
    start([])
    tab.set_network(:ok)
    tab.reload()
    tab.click("I served 1 scoop")
    expect tab.is_visible("Yes, Rex has eaten")
  })
}

test "nobody else confirms a claim, and family can only release it once it has stalled"
    with test_tabs {
  play(() => {
    home = home_with_rex()
    (bo, cy, breakfast) = (home.add("Bo"), home.add("Cy"), home.meal("Breakfast"))
    set_clock("09:10")
    bo.send(Server.meals.claim_meal(breakfast))
    expect home.ann.send(Server.meals.confirm(breakfast, 8)) fails e
      and e.message == "Bo has already claimed Breakfast."

    set_clock("09:24")
    releasing = Server.meals.reopen(breakfast, Seen.of(home.today().meals[0].phase))
    expect cy.send(releasing) fails e and e.kind is :forbidden

    set_clock("09:26")
    tab = cy.open_tab("/")
    expect tab.is_visible("Maybe. Ask Bo") and bo.open_tab("/").is_visible("Did you feed Rex?")
    tab.click("Release the claim")
    tab.click("It wasn't served")
    tab.click("Claim Breakfast")
    expect bo.send(Server.meals.confirm(breakfast, 8)) fails e
      and e.message == "Cy has already claimed Breakfast."
  })
}

test "a release that arrives after the confirmation doesn't undo it" {
  play(() => {
    home = home_with_rex()
    (bo, breakfast) = (home.add("Bo"), home.meal("Breakfast"))
    bo.send(Server.meals.claim_meal(breakfast))
    releasing = Server.meals.reopen(breakfast, Seen.of(home.today().meals[0].phase))
    bo.send(Server.meals.confirm(breakfast, 8))
    expect home.ann.send(releasing) fails e and e.code == "changed_elsewhere"
  })
}

test "an owner can undo someone's confirmation, and family can't" with test_tabs {
  play(() => {
    home = home_with_rex()
    home.feed(home.add("Bo"), "Breakfast")
    set_clock("10:30")
    undoing = Server.meals.reopen(home.meal("Breakfast"), Seen.of(home.today().meals[0].phase))
    expect home.add("Cy").send(undoing) fails e and e.kind is :forbidden

    tab = home.ann.open_tab("/")
    tab.click("Undo Breakfast")
    tab.click("It wasn't served")
    expect tab.texts(css(".legend li")) == ["Set aside 1", "Left 2"]
    tab.click("Claim Breakfast late")
    expect tab.texts(css(".meals .amount")) == ["1 scoop", "1 scoop", "1 scoop"]
  })
}

test "a late meal that's given back is set aside in full again, even after a restart" {
  play(() => {
    home = home_with_rex()
    set_clock("10:30")
    treat = home.log_treat(home.ann, bone)
    home.ann.send(Server.meals.claim_meal(home.meal("Breakfast")))
    expect home.today().meals[0].portion == 4

    kill()
    start([])
    home.ann.send(Server.meals.reopen(home.meal("Breakfast"), Seen.of(home.today().meals[0].phase)))
    home.ann.send(Server.treats.take_back(treat))
    expect home.today().totals.set_aside == 8 and home.today().totals.left == 16
  })
}

test "a meal can't be claimed outside its hours, or for another day" {
  play(() => {
    home = home_with_rex()
    set_clock("11:00", day: 3)
    refusals = [
      (home.meal("Breakfast"), "It's too late for Breakfast."),
      (home.meal("Dinner"), "It's too early for Dinner."),
      (home.meal("Brunch"), "That meal is no longer on the plan."),
      (home.meal("Lunch", 2), "That's for another day."),
      (home.meal("Lunch", 4), "That's for another day."),
    ]

    for (slot, reason) in refusals {
      expect home.ann.send(Server.meals.claim_meal(slot)) fails e and e.message.starts_with(reason)
    }
  })
}
