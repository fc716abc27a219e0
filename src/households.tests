import test_tabs { css, open_tab }
import server/scenarios { stored_rows }
import ./account { join_by_form, joined }
import ./main { play }
import ./scenes { home_with_rex }

with scenarios

test "a newcomer starts a household, which nobody else sees" with test_tabs {
  play(() => {
    tab = open_tab("/")
    join_by_form(tab, "Ann")
    tab.type("Household name", "Elm Street")
    tab.click("Start the household")
    expect tab.is_visible("Elm Street")
    expect joined("Mal").send(Server.households.mine()).is_empty()
  })
}

test "a household needs a real time zone" {
  play(() => {
    creating = Server.households.create(Settings { name: "Base", time_zone: "Mars/Olympus" })
    expect joined("Ann").send(creating) fails e and e.message == "Choose a time zone from the list."
  })
}

test "an owner renames a household and picks its time zone" with test_tabs {
  play(() => {
    tab = home_with_rex().ann.open_tab("/household")
    tab.click("Settings")
    tab.type("Household name", "Oak Lane")
    tab.type("Time zone", "new york")
    tab.click("Save")
    expect tab.has_text(css("dialog"), "Choose a time zone from the list.")
    tab.type("Time zone", "new yor")
    tab.click("America/New_York")
    tab.click("Save")
    expect tab.is_visible("Oak Lane")
      and tab.is_visible("Meals go by the clock in America/New_York.")
  })
}

test "someone with two households switches between them" with test_tabs {
  play(() => {
    tab = home_with_rex().ann.open_tab("/household")
    tab.click("Households")
    tab.click("Start another household")
    tab.type("Household name", "The cabin")
    tab.click("Start the household")
    expect tab.texts(css("h1")) == ["The cabin"] and not tab.is_visible("Edit Rex")
    tab.click("Households")
    tab.click("Elm Street")
    expect tab.is_visible("Edit Rex")
  })
}

test "deleting a household deletes its pets" with test_tabs {
  play(() => {
    tab = home_with_rex().ann.open_tab("/household")
    tab.click("Settings")
    tab.click("Delete household")
    tab.click("Delete for good")
    expect tab.is_visible("Start your household")
    expect stored_rows("households").is_empty() and stored_rows("pets").is_empty()
  })
}
