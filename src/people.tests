import calls { Edit }
import tasks
import test_tabs { css }
import server/scenarios { TestClient, move_clock }
import ../share/plans { biscuit }
import ./board
import ./history
import ./households { Settings }
import ./invitations
import ./main { play }
import ./meals
import ./pets
import ./scenes { dog, family, home_with_rex, id_of, sitter_until }

with scenarios

test "a sitter is shut out after their last day, until an owner extends it" with test_tabs {
  play(() => {
    home = home_with_rex()
    sam = home.add("Sam", sitter_until(1))
    move_clock(14h + 55m)
    expect sam.send(Server.households.mine()).size == 1
    move_clock(5m)
    expect sam.send(Server.households.mine()).is_empty()

    tab = home.ann.open_tab("/household")
    expect tab.texts(css(".people small")) == ["Owner", "Sitter until Mar 1, 2027 (ended)"]
    tab.click("Options for Sam")
    tab.click("Change role")
    tab.type("Last day", "2027-03-02")
    tab.click("Save")
    expect sam.send(Server.households.mine()).size == 1
  })
}

fn start_households(founder: TestClient, count: Int) {
  for _ in 0..count {
    _ = founder.send(Server.households.create(Settings { name: "Kennel", time_zone: "UTC" }))
  }
}

test "a past sitter who is in 20 other households can't be brought back" {
  play(() => {
    home = home_with_rex()
    sam = home.add("Sam", sitter_until(1))
    extending =
      Server.people.set_place(home.id, id_of(sam), Seen.of(sitter_until(1)), sitter_until(5))
    move_clock(24h)
    start_households(sam, 20)
    expect home.ann.send(extending) fails e and e.message.contains("already in 20 households")
  })
}

test "each way into a household works for someone's 20th, and not for their 21st" {
  play(() => {
    home = home_with_rex()
    sam = home.add("Sam", sitter_until(1))
    (id, ended) = (id_of(sam), Seen.of(sitter_until(1)))
    move_clock(24h)
    count = each(19, 20)
    start_households(sam, count)
    reply = match each("starts", "accepts", "is brought back") {
      "starts" =>
        sam.post_call(Server.households.create(Settings { name: "Den", time_zone: "UTC" }))
      "accepts" => sam.post_call(Server.invitations.accept(home.invite(family)))
      else => home.ann.post_call(
        Server.people.set_place(home.id, id, ended, each(family, sitter_until(2)))
      )
    }

    expect (reply.status() == 200) == (count == 19)
    expect sam.send(Server.households.mine()).size == 20
  })
}

test "one person leaves and another is removed" with test_tabs {
  play(() => {
    home = home_with_rex()
    (bo, cy) = (home.add("Bo").open_tab("/household"), home.add("Cy"))
    expect not bo.is_visible("Options for Cy")
    expect not bo.received_text().contains("@example.com")
    bo.click("Options for Bo")
    bo.click("Leave the household")
    bo.click("Leave")
    expect bo.is_visible("Start your household")

    ann = home.ann.open_tab("/household")
    ann.click("Options for Cy")
    ann.click("Remove")
    ann.click("Remove them")
    expect ann.texts(css(".people div span")) == ["Ann (you)"]
    expect cy.send(Server.households.mine()).is_empty()
  })
}

test "no reply that names someone gives their email address" {
  play(() => {
    home = home_with_rex()
    bo = home.add("Bo")
    home.feed(home.ann, "Breakfast")
    _ = home.log_treat(home.ann, biscuit)
    replies = [
      bo.post_call(Server.board.today()),
      bo.post_call(Server.households.mine()),
      bo.post_call(Server.history.fortnight(home.rex, none)),
      bo.post_call(Server.invitations.offer(home.invite(family))),
      bo.post_call(Server.meals.claim_meal(home.meal("Breakfast"))),
    ]

    for reply in replies {
      expect reply.contains("Ann") and not reply.contains("@example.com")
    }
  })
}

test "a change of role from a screen that's out of date is refused" {
  play(() => {
    home = home_with_rex()
    bo = id_of(home.add("Bo"))
    home.ann.send(Server.people.set_place(home.id, bo, Seen.of(family), sitter_until(5)))
    promoting = Server.people.set_place(home.id, bo, Seen.of(family), Place { role: :owner })
    expect home.ann.send(promoting) fails e and e.code == "changed_elsewhere"
  })
}

test "if two owners leave at once, one has to stay" {
  play(() => {
    home = home_with_rex()
    owners = [copy home.ann, home.add("Bo", Place { role: :owner })]
    simulate(only: [], () => {
      replies = tasks.map_index(2, i => owners[i].post_call(Server.people.leave(home.id)))
      expect replies.count(reply => reply.status() == 200) == 1
      expect replies.count(reply => reply.contains("A household needs an owner.")) == 1
    })
  })
}

test "an owner who is removed can't come back by a link that they saw" {
  play(() => {
    home = home_with_rex()
    (bo, code) = (home.add("Bo", Place { role: :owner }), home.invite(family))
    home.ann.send(Server.people.remove(home.id, id_of(bo)))
    expect bo.send(Server.invitations.accept(code)) fails e and e.kind is :not_found
  })
}

test "family and sitters are refused all that's for owners" {
  play(() => {
    (home, place) = (home_with_rex(), each(family, sitter_until(5)))
    bo = home.add("Bo", place)
    settings = Settings { name: "Elm Street", time_zone: "UTC" }
    replies = [
      bo.post_call(Server.people.set_place(home.id, id_of(bo), Seen.of(place), sitter_until(31))),
      bo.post_call(Server.people.remove(home.id, id_of(home.ann))),
      bo.post_call(Server.households.update(home.id, Edit.of(settings, settings))),
      bo.post_call(Server.households.delete(home.id)),
      bo.post_call(Server.pets.add(home.id, dog("Max"))),
      bo.post_call(Server.pets.update(home.rex, Edit.of(dog("Rex"), dog("Max")))),
      bo.post_call(Server.pets.remove(home.rex)),
    ]

    for reply in replies {
      expect reply.contains("Only an owner of the household can do that.")
    }
  })
}
