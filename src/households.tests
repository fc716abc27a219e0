import test_tabs { css, open_tab }
import server/scenarios
import ./account { join_by_form, joined }
import ./main { play }

with scenarios

test "a newcomer starts a household, which nobody else sees" with test_tabs {
  play(() => {
    tab = open_tab("/")
    join_by_form(tab, "Ann")
    tab.type("Household name", "Elm Street")
    tab.click("Start the household")
    expect tab.is_visible("Elm Street")
    expect joined("Mal").send(Server.households.mine()).is_empty()
  })
}

test "a household needs a real time zone" {
  play(() => {
    creating = Server.households.create(Settings { name: "Base", time_zone: "Mars/Olympus" })
    expect joined("Ann").send(creating) fails e and e.message == "Choose a time zone from the list."
  })
}
