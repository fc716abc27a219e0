// What a pet left in its bowl.
import calls { Seen }
import tasks
import test_tabs { css }
import server/scenarios { wait }
import ./main { play }
import ./meals
import ./scenes { a_week_on, home_with_rex, set_clock, sitter_until }

with scenarios

test "leftovers are noted, changed by an owner to a refusal, and go when the meal is undone"
    with test_tabs {
  play(() => {
    home = a_week_on("08:00")
    (bo, sam) = (home.add("Bo"), home.add("Sam", sitter_until(9)))
    home.feed(bo, "Breakfast")
    (owner, family, sitter) = (home.ann.open_tab("/history"), bo.open_tab("/"), sam.open_tab("/"))
    family.click("Note leftovers of Breakfast on Monday")
    family.type("What was left", "4")

    expect home.note(sam, "Breakfast", 10) fails e
      and e.message == "Choose from ¼ to 1 scoop, in whole quarters."
    sitter.click("Note leftovers of Breakfast on Monday")
    sitter.type("What was left", "6")
    sitter.click("Note it")
    expect sitter.texts(css(".legend li")) == ["Meals ¼", "Set aside ¾", "Left 2"]
    expect sitter.texts(css(".meals .amount")) == ["1 scoop", "1 scoop", "1 scoop"]
    expect sitter.is_visible("Yes, Rex has eaten")

    wait(5s)
    family.click("Note it")
    expect family.is_visible("Sam noted those leftovers. Only they or an owner can change that.")
    family.click("Cancel")
    expect family.is_visible("Ate ¼ of 1 scoop, noted by Sam")
    expect not family.is_visible("Change leftovers of Breakfast on Monday")

    owner.click("Change leftovers of Breakfast on Monday")
    owner.type("What was left", "8")
    owner.click("Note it")
    expect owner.texts(css("tbody td"))[..4] == ["Mon, Mar 8", "0", "0", "Breakfast refused"]
    expect owner.texts(css(".chart .total")).last() == "0"
    expect owner.texts(css(".meals .danger")) == ["Refused. Served by Bo at 8:00 AM"]
    wait(5s)
    expect family.texts(css(".words p")) == [
      "No, Rex refused Breakfast",
      "Breakfast was served by you at 8:00 AM. Ate none of 1 scoop, noted by Ann.",
    ]
    expect family.texts(css(".legend li")) == ["Set aside 1", "Left 2"]
    expect family.count(css(".banner button")) == 0
      and family.count(css(".meals footer button")) == 0
    expect sam.send(Server.meals.claim_meal(home.meal("Breakfast"))) fails e
      and e.message == "Bo has already served Breakfast."
    expect home.record(sam, "Breakfast", 8, "08:00") fails e
      and e.message == "Bo has already served Breakfast."

    set_clock("09:30", day: 8)
    family.click("Undo Breakfast")
    family.click("It wasn't served")
    breakfast = copy home.today().meals[0]
    expect breakfast.phase is :due and breakfast.portion == 8
    home.feed(bo, "Breakfast")
    expect home.today().totals.meals == 8
  })
}

test "a note is removed by its writer or an owner, and is an owner's once they've changed it"
    with test_tabs {
  play(() => {
    home = home_with_rex()
    (bo, cy) = (home.add("Bo"), home.add("Cy"))
    home.feed(bo, "Breakfast")
    home.note(cy, "Breakfast", 4)
    expect home.note(bo, "Breakfast", none) fails e and e.message.starts_with("Cy noted")
    tab = each(cy, home.ann).open_tab("/")
    tab.click("Change leftovers of Breakfast on Monday")
    tab.click("Remove the note")
    expect tab.texts(css(".legend li")) == ["Meals 1", "Left 2"]

    home.note(cy, "Breakfast", 4)
    home.note(home.ann, "Breakfast", 2)
    expect home.note(cy, "Breakfast", 4) fails e and e.message.starts_with("Ann noted")
  })
}

test "leftovers aren't noted on a missed meal, one that was served afresh, or an older day's" {
  play(() => {
    home = a_week_on("12:00")
    home.feed(home.ann, "Lunch")
    (before, bowl) = (home.today(), home.bowl_seen_by(home.ann, "Lunch"))
    expect home.ann.send(Server.meals.note_leftovers(home.meal("Breakfast"), bowl, 2)) fails e
      and e.message == "Breakfast hasn't been served, so it has no leftovers."
    expect home.today() == before

    lunch = home.meal("Lunch")
    home.ann.send(Server.meals.reopen(lunch, Seen.of(before.meals[1].phase)))
    home.record(home.ann, "Lunch", 16, "12:00")
    expect home.ann.send(Server.meals.note_leftovers(lunch, bowl, 8)) fails e
      and e.message.contains("changed")

    current = home.bowl_seen_by(home.ann, "Lunch")
    set_clock("00:00", day: 10)
    expect home.ann.send(Server.meals.note_leftovers(lunch, current, 8)) fails e
      and e.message.contains("another day")
  })
}

test "a refused meal is flagged like a missed one, and doesn't clear yesterday's warnings"
    with test_tabs {
  play(() => {
    home = home_with_rex()
    home.feed(home.ann, "Breakfast")
    home.note(home.ann, "Breakfast", 8)
    set_clock("13:00")
    home.feed(home.ann, "Lunch")
    tab = home.ann.open_tab("/")
    expect tab.texts(css(".loose-end"))
      == ["Breakfast was refused. Later meals won't make up for it."]

    set_clock("08:00", day: 2)
    home.feed(home.ann, "Breakfast")
    home.note(home.ann, "Breakfast", 8)
    tab.reload()
    expect tab.texts(css(".loose-end")) == [
      "Yesterday's Breakfast was refused. Later meals won't make up for it.",
      "Yesterday's Dinner was missed. Later meals won't make up for it.",
    ]
    home.note(home.ann, "Breakfast", 6)
    tab.reload()
    expect tab.count(css(".loose-end")) == 0
  })
}

test "of those who note leftovers at once, one does, and the rest are told who" {
  play(() => {
    (home, names) = (home_with_rex(), ["Bo", "Cy", "Di"])
    people = names.map(name => home.add(name))
    home.feed(home.ann, "Breakfast")
    bowl = home.bowl_seen_by(people[0], "Breakfast")
    simulate(only: [], () => {
      replies = tasks.map_index(people.size, i => {
        people[i].post_call(Server.meals.note_leftovers(home.meal("Breakfast"), bowl, 2 + 2 * i))
      })

      winner = replies.find_where(reply => reply.status() == 200) else panic("nobody won")
      expect replies.count(reply => reply.contains("{names[winner]} noted")) == 2
      expect home.today().totals.meals == 6 - 2 * winner
    })
  })
}
