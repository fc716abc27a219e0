// Meals that an owner skips for the day.
import tasks
import test_tabs { BrowserTab, css }
import server/scenarios { becomes_true, kill, start }
import ../share/places { Place }
import ../share/plans { at, chew }
import ./main { play }
import ./meals
import ./scenes { a_week_on, home_with_rex, set_clock, sitter_until }
import ./treats

with scenarios

const warnings = ".loose-end, .tone-bad, .tone-warning, .danger"

fn amounts(tab: BrowserTab) -> Text {
  tab.texts(css(".meals .amount")).map(it => Text(it.cut(' ').0)).join(" ")
}

test "a skipped lunch goes to dinner, raises no warning, and is for that day alone" with test_tabs {
  play(() => {
    home = a_week_on("08:00")
    home.feed(home.ann, "Breakfast")
    set_clock("09:00", day: 8)
    (owner, tab) = (home.ann.open_tab("/"), home.add("Bo").open_tab("/"))
    owner.click("Skip Lunch")
    expect owner.texts(css(".left-today dd")) == ["2 scoops", "of 3 scoops"]
    expect owner.texts(css(".next-portion dd")) == ["2 scoops", "Dinner, 6:00 PM"]

    set_clock("13:00", day: 8)
    expect becomes_true(5s, () => tab.is_visible("Lunch is skipped"))
    expect tab.texts(css(".words p")) == ["Lunch is skipped", "It was skipped by Ann at 9:00 AM."]
    expect tab.is_visible("Skipped by Ann at 9:00 AM") and tab.count(css(".banner button")) == 0

    set_clock("15:30", day: 8)
    tab.reload()
    expect tab.is_visible("Lunch is skipped") and tab.count(css(warnings)) == 0

    set_clock("18:00", day: 8)
    tab.reload()
    tab.click("Claim Dinner")
    tab.click("I served 2 scoops")
    tab.click("History")
    expect tab.texts(css("tbody td"))[..4] == ["Mon, Mar 8", "3", "0", "Lunch skipped by Ann"]
    expect tab.is_visible("Skipped by Ann at 9:00 AM")
    expect tab.count(css(".meals :is({warnings}), tbody tr:first-child .danger")) == 0

    set_clock("07:00", day: 9)
    tab.visit("/")
    expect amounts(tab) == "1 1 1" and tab.count(css(warnings)) == 0
  })
}

test "a skip that's taken back after a treat leaves the meal ready to be claimed" with test_tabs {
  play(() => {
    home = a_week_on("07:00")
    tab = home.ann.open_tab("/")
    tab.click("Skip Breakfast")
    expect amounts(tab) == "0 1½ 1½"
    _ = home.add("Bo").send(Server.treats.log(home.rex, chew))
    expect becomes_true(5s, () => amounts(tab) == "0 1¼ 1¼")

    set_clock("09:00", day: 8)
    tab.click("Don't skip Breakfast")
    expect tab.is_visible("Ready to be claimed") and tab.is_visible("Claim Breakfast")
    expect amounts(tab) == "1 ¾ ¾"
  })
}

test "only an owner skips a meal or takes that back, for today, and not over a claim"
    with test_tabs {
  play(() => {
    home = a_week_on("08:00")
    (bo, sam, lunch) = (home.add("Bo"), home.add("Sam", sitter_until(9)), home.meal("Lunch"))
    for person in [bo, sam] {
      expect person.send(Server.meals.skip_meal(lunch)) fails e and e.kind is :forbidden
      expect not person.open_tab("/").is_visible("Skip Lunch")
    }

    expect home.ann.send(Server.meals.skip_meal(home.meal("Dinner", 9))) fails e
      and e.message.starts_with("That's for another day.")

    bo.send(Server.meals.claim_meal(home.meal("Breakfast")))
    expect home.skip_meal("Breakfast") fails e and e.message == "Bo has already claimed Breakfast."
    expect not home.ann.open_tab("/").is_visible("Skip Breakfast")
    home.skip_meal("Lunch")
    expect bo.send(Server.meals.unskip_meal(lunch)) fails e and e.kind is :forbidden
    expect not bo.open_tab("/").is_visible("Don't skip Lunch")
    expect home.menu() == "Breakfast 1, Lunch 0, Dinner 2"

    bo.send(Server.meals.confirm(home.meal("Breakfast"), 8))
    expect home.skip_meal("Breakfast") fails e and e.message == "Bo has already served Breakfast."
    home.add("Cy", Place { role: :owner }).send(Server.meals.unskip_meal(lunch))
    expect home.menu() == "Breakfast 1, Lunch 1, Dinner 1"
  })
}

test "a skipped meal can't be claimed, but can be recorded, and is skipped again if that's undone"
    with test_tabs {
  play(() => {
    home = a_week_on("08:00")
    home.feed(home.ann, "Breakfast")
    set_clock("12:00", day: 8)
    tab = home.add("Sam", sitter_until(9)).open_tab("/")
    tab.set_network(:late_request(2s))
    tab.click("Claim Lunch")
    home.skip_meal("Lunch")
    expect becomes_true(10s, () => tab.is_visible("Ann has already skipped Lunch."))

    tab.set_network(:ok)
    set_clock("13:00", day: 8)
    tab.reload()
    tab.click("I fed Lunch on Monday")
    tab.type("What you served", "4")
    tab.click("Record it")
    expect amounts(tab) == "1 ½ 1½" and tab.texts(css(".legend li")) == ["Meals 1½", "Left 1½"]

    kill()
    start([])
    tab.reload()
    tab.click("Undo Lunch")
    tab.click("It wasn't served")
    expect tab.is_visible("Skipped by Ann at 12:00 PM") and amounts(tab) == "1 0 2"
  })
}

test "a skipped dinner leaves its food over, and stays skipped after its hours" with test_tabs {
  play(() => {
    home = a_week_on("08:00")
    home.feed(home.ann, "Breakfast")
    set_clock("14:00", day: 8)
    home.feed(home.ann, "Lunch")
    tab = home.ann.open_tab("/")
    tab.click("Skip Dinner")
    expect tab.texts(css(".next-portion dd")) == ["None", "No more meals today"]
    expect tab.texts(css(".left-today dd")) == ["1 scoop", "of 3 scoops"]

    set_clock("20:30", day: 8)
    tab.reload()
    expect tab.count(css(warnings)) == 0 and not tab.is_visible("Don't skip Dinner")
    expect home.ann.send(Server.meals.unskip_meal(home.meal("Dinner"))) fails e
      and e.message == "The hours for Dinner are over, so it stays skipped."
  })
}

test "a skipped meal stays as it is when its row is edited, and the edit starts tomorrow" {
  play(() => {
    home = a_week_on("09:00")
    home.feed(home.ann, "Breakfast")
    home.skip_meal("Lunch")
    home.change_plan(plan => {
      plan.mealtimes[2].name = "Tea"
      plan.mealtimes[2].time = at("14:00")
      plan.allowance = 32
    })

    expect home.menu() == "Breakfast 1, Lunch 0, Dinner 3"
    expect home.today().meals[0].phase is :fed(_) and home.today().meals[1].phase is :skipped(_)
    set_clock("07:00", day: 9)
    expect home.menu() == "Breakfast 1½, Tea 1¼, Dinner 1¼"
  })
}

test "skipping a missed meal asks first, ends its warning, and enlarges no other" with test_tabs {
  play(() => {
    tab = a_week_on("10:30").ann.open_tab("/")
    tab.click("Skip Breakfast")
    tab.click("Cancel")
    expect tab.is_visible("No, Rex missed a meal")
    tab.click("Skip Breakfast")
    tab.click("Skip it")
    expect tab.is_visible("Breakfast is skipped") and tab.count(css(".banner button")) == 0
    expect amounts(tab) == "1 1 1" and tab.texts(css(".legend li")) == ["Set aside 1", "Left 2"]
  })
}

test "yesterday's meals can't be skipped, but one that was can still be recorded" with test_tabs {
  play(() => {
    home = a_week_on("10:30")
    home.skip_meal("Lunch")
    expect home.menu() == "Breakfast 1, Lunch 0, Dinner 2"
    set_clock("07:00", day: 9)
    for call in [
      Server.meals.skip_meal(home.meal("Dinner", 8)),
      Server.meals.unskip_meal(home.meal("Lunch", 8)),
    ] {
      expect home.ann.send(call) fails e and e.message.starts_with("That's for another day.")
    }

    tab = home.ann.open_tab("/history")
    expect tab.texts(css("tbody td"))[7] == "Breakfast missed, Dinner missed, Lunch skipped by you"
    tab.click("Show Mar 8")
    expect not tab.is_visible("Skip Dinner") and not tab.is_visible("Don't skip Lunch")
    tab.click("I fed Lunch on Monday")
    tab.click("Record it")
    expect tab.texts(css("tbody td"))[5..8] == ["¼", "0", "Breakfast missed, Dinner missed"]
  })
}

test "of those who skip and claim a meal at once, one gets their way, and the rest are told who" {
  play(() => {
    home = home_with_rex()
    (names, slot) = (["Ann", "Bo", "Cy"], home.meal("Breakfast"))
    people = [home.ann, home.add("Bo"), home.add("Cy", Place { role: :owner })]
    simulate(only: [], () => {
      replies = tasks.map_index(people.size, i => if i == 1 {
        people[i].post_call(Server.meals.claim_meal(slot))
      } else {
        people[i].post_call(Server.meals.skip_meal(slot))
      })

      winner = names[replies.find_where(reply => reply.status() == 200) else panic("nobody won")]
      expect replies.count(reply => reply.contains("{winner} has already")) == 2
      phase = copy home.today().meals[0].phase
      expect (phase is :claimed(held) and held.by.name == winner)
        or (phase is :skipped(by) and by.name == winner)
    })
  })
}
