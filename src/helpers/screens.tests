// Filling in the page's forms, and reading back what it shows.
import test_tabs { BrowserTab, css }
import server/scenarios { TestClient, wait }

// Opens the form for a correction, in a tab that may leave it unsaved, and lets any draft come
// back.
pub fn open_form(author: TestClient, passage_id: Str) -> BrowserTab {
  tab = author.open_tab("/passages/{passage_id}/correct")
  tab.set_allowed(:dialogs, true)
  wait(2s)
  tab
}

pub fn fill_in_details(tab: BrowserTab) {
  tab.type("Song", "Low Tide")
  tab.type("Artist", "The Capos")
  tab.type("Section", "Intro")
}

pub fn paste(tab: BrowserTab, text: Str) {
  tab.click("Paste a tab")
  tab.type("Tab as text", text)
  tab.click("Use this tab")
}

// Reads back what's drawn on a string of a bar, as in "5 - h7 -". Both count from 1.
pub fn drawn(tab: BrowserTab, staff: Str, bar: Int, string: Int) -> Text {
  line = "[aria-label='{staff}'] .bar:nth-child({bar}) .string:nth-of-type({string}) .cell"
  tab.texts(css(line)).map(cell => if cell.is_empty() { Text("-") } else { copy cell }).join(" ")
}

pub fn frets_in(tab: BrowserTab, staff: Str) -> Text {
  tab.texts(css("[aria-label='{staff}'] .cell b")).join(" ")
}

pub fn other_changes(tab: BrowserTab) -> List<Text> { tab.texts(css(".other-changes li")) }

// Returns the status, the count and what's said about rivals.
pub fn standing_on(tab: BrowserTab) -> List<Text> {
  tab.texts(css(".status-badge, .count, .bridge"))
}
