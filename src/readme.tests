// The example in README.md, step by step. Change the two together.
import test_tabs { css, open_tab }
import server/scenarios
import ./main { play }
import ./helpers/screens { drawn, fill_in_details, paste, standing_on }
import ./helpers/users { join_by_form, sign_in_by_form }

const two_chords = """
  e|--0-----|--3-----|
  B|--1-----|--0-----|
  G|--0-----|--0-----|
  D|--2-----|--0-----|
  A|--3-----|--2-----|
  E|--------|--3-----|
  """

test "a newcomer pastes a tab, and has a correction to it voted on and accepted"
    with scenarios, test_tabs {
  set_time_limit(3m)
  play(() => {
    tab = open_tab("/")
    sign_in_by_form(tab, "admin", "a-password")
    tab.click("Passages")
    tab.click("Add a passage")
    paste(tab, two_chords)
    fill_in_details(tab)
    tab.click("Add passage")
    expect drawn(tab, "The tab", bar: 2, string: 2) == "- - 0 - - - - -"
    tab.click("Sign out")

    join_by_form(tab, "Bo")
    for link in ["Passages", "Low Tide", "Propose a correction"] { tab.click(link) }
    tab.type("Bar 2, step 3, string 2", "3")
    tab.type("In a few words", "The G chord has a D")
    tab.click("Put it to a vote")
    tab.click("Sign out")

    sign_in_by_form(tab, "admin", "a-password")
    tab.click("The G chord has a D")
    tab.click("Vote for")
    expect standing_on(tab)[0] == "Ready to accept"
    for button in ["Accept correction", "Close the vote", "Low Tide: Intro"] { tab.click(button) }
    expect drawn(tab, "The tab", bar: 2, string: 2) == "- - 3 - - - - -"
  })
}
