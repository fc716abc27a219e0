import tasks
import test_tabs { css, open_tab }
import server/scenarios { day, move_clock }
import ./account { join_by_form, joined }
import ./main { play }
import ./scenes { a_week_on, family, home_with_rex, set_clock, sitter_until }

with scenarios

test "a sitter with no account follows an owner's link into the household" with test_tabs {
  play(() => {
    ann = home_with_rex().ann.open_tab("/household")
    ann.click("Invite someone")
    ann.type("Who is it for?", "Sam")
    ann.type("Role", "Sitter")
    ann.type("Last day", "2027-02-28")
    ann.click("Make a link")
    expect ann.is_visible("That day has already passed.")
    ann.type("Last day", "2027-03-05")
    ann.click("Make a link")
    ann.click("Copy the link")
    link = ann.value("Invitation link")
    expect ann.copied() == link and link.starts_with("http")

    sam = open_tab("/join#{link.cut('#').1 else ""}", browser: "sam's phone")
    join_by_form(sam, "Sam")
    expect sam.is_visible("Ann has invited you to Elm Street")
    sam.click("Join the household")
    sam.click("Household")
    expect sam.texts(css(".people div span")) == ["Ann", "Sam (you)"]
    expect sam.texts(css(".people small")) == ["Owner", "Sitter until Mar 5, 2027"]
    expect not sam.is_visible("Invite someone") and not sam.is_visible("Edit Rex")
  })
}

test "a link stops working once it's used, withdrawn, a week old or past its stay" with test_tabs {
  play(() => {
    (home, late) = (home_with_rex(), joined("Lee"))
    ending = each("used", "withdrawn", "old", "past")
    code = home.invite(if ending == "past" { sitter_until(1) } else { family })
    match ending {
      "used" => joined("Bo").send(Server.invitations.accept(code))
      "withdrawn" => {
        tab = home.ann.open_tab("/household")
        tab.click("Options for A friend's invitation")
        tab.click("Withdraw")
      }
      "old" => move_clock(day * 7)
      else => move_clock(day)
    }

    expect late.send(Server.invitations.accept(code)) fails e and e.kind is :not_found
    expect late.open_tab("/join#{code}").has_text(css("main"), "has been used or has run out")
  })
}

test "of three people who use one link at once, one gets in" {
  play(() => {
    accepting = Server.invitations.accept(home_with_rex().invite(family))
    people = ["Bo", "Cy", "Di"].map(name => joined(name))
    simulate(only: [], () => {
      replies = tasks.map_index(people.size, i => people[i].post_call(accepting))
      expect replies.count(reply => reply.status() == 200) == 1
    })
  })
}

test "an owner who tries their own link keeps their place, and the link" {
  play(() => {
    home = home_with_rex()
    accepting = Server.invitations.accept(home.invite(family))
    expect home.ann.send(accepting) fails e and e.message.contains("You're already in Elm Street")
    joined("Bo").send(accepting)
  })
}

test "family and sitters can't make, see or withdraw an invitation" {
  play(() => {
    home = home_with_rex()
    (bo, code) = (home.add("Bo", each(family, sitter_until(5))), home.invite(family))
    expect bo.send(Server.households.mine())[0].invited.is_empty()
    expect bo.send(Server.invitations.create(home.id, "Cy", family)) fails e
      and e.kind is :forbidden
    expect bo.send(Server.invitations.withdraw(home.id, code)) fails e and e.kind is :forbidden
  })
}

test "invitations count toward a household's 30 people until they run out" {
  play(() => {
    home = a_week_on("09:00")
    for _ in 0..29 { _ = home.invite(sitter_until(9)) }
    expect home.invite(sitter_until(9)) fails e
      and e.message == "A household can have up to 30 people, counting invitations."

    set_clock("09:00", day: 10)
    expect home.invite(sitter_until(11)) succeeds
  })
}
