// Meals that were fed without a claim.
import calls { Seen }
import tasks
import test_tabs { css }
import time
import server/scenarios { becomes_true, move_clock, wait }
import ../share/plans { at, bone }
import ./main { play }
import ./meals
import ./scenes { a_week_on, home_with_rex, scene_time, set_clock, sitter_until }
import ./treats

with scenarios

test "a missed breakfast is recorded, undone, and recorded again at less" with test_tabs {
  play(() => {
    tab = a_week_on("12:00").add("Bo").open_tab("/")
    warning = "Breakfast was missed. Later meals won't make up for it."
    expect tab.is_visible(warning)
    tab.click("I fed Breakfast on Monday")
    expect (tab.value("What you served"), tab.value("When")) == ("8", "08:00")
    tab.type("What you served", "12")
    tab.type("When", "07:45")
    tab.click("Record it")
    expect tab.is_visible("Fed by you at 7:45 AM, recorded later") and not tab.is_visible(warning)
    expect tab.texts(css(".meals .amount")) == ["1½ scoops", "¾ scoop", "¾ scoop"]

    tab.click("Undo Breakfast")
    tab.click("It wasn't served")
    expect tab.is_visible(warning) and tab.texts(css(".legend li")) == ["Set aside 1", "Left 2"]
    expect tab.texts(css(".meals .amount")) == ["1 scoop", "1 scoop", "1 scoop"]

    tab.click("I fed Breakfast on Monday")
    tab.type("What you served", "4")
    tab.click("Record it")
    expect tab.texts(css(".legend li")) == ["Meals ½", "Set aside ½", "Left 2"]
    expect tab.texts(css(".meals .amount")) == ["½ scoop", "1 scoop", "1 scoop"]
  })
}

test "a recorded meal can't be claimed, or a claimed one recorded, and each says who has it"
    with test_tabs {
  play(() => {
    home = a_week_on("09:00")
    sam = home.add("Sam", sitter_until(9))
    (owner, sitter) = (home.ann.open_tab("/"), sam.open_tab("/"))
    owner.set_network(:late_request(2s))
    owner.click("Claim Breakfast")
    home.record(sam, "Breakfast", 4, "08:00")
    expect becomes_true(10s, () => owner.is_visible("Sam has already served Breakfast."))
    expect owner.is_visible("Breakfast was served by Sam at 8:00 AM, recorded later.")
    expect home.today().totals.left == 16 and home.today().meals.map(it => it.portion) == [4, 8, 8]

    set_clock("09:10", day: 8)
    sitter.click("Undo Breakfast")
    sitter.click("It wasn't served")
    expect sitter.texts(css(".next-portion dd")) == ["1 scoop", "Breakfast, 8:00 AM"]
    expect sitter.is_visible("Ready to be claimed")
      and sitter.texts(css(".legend li")) == ["Left 3"]

    sitter.click("I fed Breakfast on Monday")
    home.ann.send(Server.meals.claim_meal(home.meal("Breakfast")))
    wait(5s)
    sitter.click("Record it")
    expect sitter.is_visible("Ann has already claimed Breakfast.")
    expect home.record(home.ann, "Breakfast", 16, "23:00") fails e
      and e.message == "You have already claimed Breakfast."
  })
}

test "a meal isn't recorded early, at an odd size, in the future or for an older day" {
  play(() => {
    home = a_week_on("12:00")
    before = home.today()
    for (name, portion, clock, day, reason) in [
      ("Dinner", 8, "11:00", 8, "It's too early for Dinner."),
      ("Breakfast", 0, "08:00", 8, "Choose from ¼ to 20 scoops, in whole quarters."),
      ("Breakfast", 7, "08:00", 8, "Choose from ¼ to 20 scoops, in whole quarters."),
      ("Breakfast", 162, "08:00", 8, "Choose from ¼ to 20 scoops, in whole quarters."),
      ("Breakfast", 8, "12:30", 8, "That time hasn't come yet."),
      ("Breakfast", 8, "08:00", 6, "That's for another day."),
      ("Breakfast", 8, "08:00", 1, "That's for another day."),
      ("Breakfast", 8, "08:00", 9, "That's for another day."),
    ] {
      expect home.record(home.ann, name, portion, clock, day: day) fails e
        and e.message.starts_with(reason)
    }

    expect home.today() == before
  })
}

test "recording a small missed meal doesn't hand the later ones a treat's food" {
  play(() => {
    home = a_week_on("07:00")
    given = home.log_treat(home.ann, bone)
    set_clock("11:00", day: 8)
    home.ann.send(Server.treats.take_back(given))
    missed = home.today()
    home.record(home.ann, "Breakfast", 2, "08:00")
    for day in [missed, home.today()] {
      expect day.meals.map(it => it.portion) == [2, 8, 8] and day.totals.left == 22
    }
  })
}

test "a meal that treats had emptied is recorded, and isn't offered again when its row is edited"
    with test_tabs {
  play(() => {
    home = a_week_on("07:00")
    given = [bone, bone].map(kind => home.log_treat(home.ann, kind))
    tab = home.add("Bo").open_tab("/")
    tab.click("I fed Breakfast on Monday")
    expect (tab.value("What you served"), tab.value("When")) == ("2", "07:00")
    tab.type("What you served", "8")
    tab.type("When", "08:00")
    tab.click("Record it")
    expect tab.is_visible("That time hasn't come yet.")
    expect home.today().meals.all(meal => not meal.may_claim)

    set_clock("08:30", day: 8)
    tab.click("Record it")
    expect tab.texts(css(".left-today dd")) == ["0 scoops", "3 scoops over"]

    home.change_plan(plan => {
      plan.mealtimes[1].name = "Brunch"
      plan.mealtimes[1].time = at("11:00")
    })

    for treat in given { home.ann.send(Server.treats.take_back(treat)) }
    expect home.today().meals.map(it => "{it.name} {it.portion}")
      == ["Breakfast 8", "Lunch 8", "Dinner 8"]
    expect home.today().meals[0].phase is :fed(_)
  })
}

test "a page that has stayed open suggests the time that it is now" with test_tabs {
  play(() => {
    tab = a_week_on("06:30").ann.open_tab("/")
    wait(10m + 10s)
    tab.click("I fed Breakfast on Monday")
    expect tab.value("When") == "06:40"
  })
}

test "of those who claim and record a meal at once, one gets it, and the rest are told who" {
  play(() => {
    (home, names) = (home_with_rex(), ["Bo", "Cy", "Di"])
    (people, slot) = (names.map(name => home.add(name)), home.meal("Breakfast"))
    simulate(only: [], () => {
      replies = tasks.map_index(people.size, i => if i == 0 {
        people[i].post_call(Server.meals.claim_meal(slot))
      } else {
        people[i].post_call(Server.meals.record(slot, 8, at("08:00")))
      })

      winner = names[replies.find_where(reply => reply.status() == 200) else panic("nobody won")]
      expect replies.count(reply => reply.contains("{winner} has already")) == 2
    })
  })
}

test "a recorded time is on the household's clock, and can't be one that it skipped" {
  play(() => {
    home = home_with_rex()
    home.move_to("America/New_York")
    set_clock("14:00", day: 14)  // It's 10:00 there, and 2:00 became 3:00.
    for (clock, reason) in [("02:30", "skipped"), ("10:01", "hasn't come")] {
      expect home.record(home.ann, "Breakfast", 8, clock) fails e and e.message.contains(reason)
    }

    given_at = each("00:00", "01:59", "10:00")
    home.record(home.ann, "Breakfast", 8, given_at)
    expect home.today().meals[0].phase is :fed(serving) and serving.bowl.served.time == at(given_at)
  })
}

fn move_clock_to(moment: Str) {
  move_clock((time.parse(moment) else panic("not a moment")) - scene_time())
}

test "a time that the clocks showed twice is taken as the first" with test_tabs {
  play(() => {
    move_clock_to("2027-10-31T12:00:00Z")
    home = home_with_rex()
    home.move_to("America/New_York")
    home.change_plan(plan => { plan.mealtimes[1].time = at("02:00") })

    move_clock_to("2027-11-07T01:15:00-04:00")
    tab = home.ann.open_tab("/")
    tab.click("I fed Breakfast on Sunday")
    tab.type("When", "01:30")
    tab.click("Record it")
    expect tab.is_visible("That time hasn't come yet.")

    move_clock_to("2027-11-07T01:15:00-05:00")
    tab.click("Record it")
    expect tab.is_visible("Fed by you at 1:30 AM, recorded later")
  })
}
