// No name changes how the text around it reads.
import calls { Edit }
import test_tabs { BrowserTab, css }
import server/scenarios { TestClient }
import ./account
import ./board { Shelf }
import ./comments
import ./main { play }
import ./rivals
import ./helpers/sample { sample_site }
import ./helpers/users { joined, set_enabled, signed_in }

with scenarios, test_tabs

test "under People, each address is as it's spelled, on a line of its own" {
  set_time_limit(2m)
  play(() => {
    people: List<(Str, Str, Str)> = [
      ("Ed Jones", "ed.jones@example.com", "Ed Jones"),
      ("Ed Jones \u{202e}", "moc.elpmaxe@senoj.de", "Ed Jones"),
      ("Ed Jones (ed.jones@example.com)", "x@example.com", "Ed Jones (ed.jones@example.com)"),
      ("שרה כהן", "1sarah@example.com", "שרה כהן"),
    ]

    for (name, email, _) in people { _ = joined(name, email) }
    tab = signed_in("admin").open_tab("/people")
    for (_, email, shown) in people {
      row = "li:has([aria-label='Make {email} admin'])"
      expect tab.texts(css("{row} .name, {row} .address")) == [Text(shown), Text(email)]
      (name, address) =
        (tab.bounding_box(css("{row} .name")), tab.bounding_box(css("{row} .address")))
      expect name.y + name.height <= address.y
    }
  })
}

// ## Any name, on any screen

// This has Hebrew, Arabic and their digits, every character that sets a direction, and line breaks.
const worst_name = "2 \u{2069}\u{202c}שרה (ليلى ٣\u{200f}\u{61c}\u{2029}\n"
  + "\u{202a}\u{202b}\u{202d}\u{2066}\u{2067}\u{2068}\u{202e}"

// By the Unicode Bidirectional Algorithm, these act past the end of an isolate, or end it early.
fn escapes_isolation(c: Char) -> Bool {
  c is '\u{202a}'..='\u{202e}' | '\u{2066}'..='\u{2069}' | '\u{2029}'
}

// These draw the numbers and signs beside them into their own direction.
fn count_right_to_left(text: Str) -> Int {
  text.chars.list().count(c => c is '\u{590}'..='\u{6ff}' | '\u{200f}')
}

// Returns the text without whatever is between U+2068 and U+2069.
fn outside_isolates(text: Str) -> Text {
  (before, some(rest)) = text.cut_text("\u{2068}") else return text
  (inside, some(after)) = rest.cut_text("\u{2069}") else return text
  expect not inside.chars.any(escapes_isolation)
  before + outside_isolates(after)
}

// Nothing but a name has such characters here, and an avatar's initials are in a box of their own.
fn expect_names_to_stand_apart(tab: BrowserTab) {
  body = outside_isolates(tab.texts(css("body"))[0])
  expect not body.chars.any(escapes_isolation)
  expect count_right_to_left(body) == count_right_to_left(tab.texts(css("bdi, .avatar")).join(""))

  var labels = tab.title()
  if tab.count(css("figure a")) > 0 { labels += tab.name_of(css("figure a:first-of-type")) }
  expect count_right_to_left(outside_isolates(labels)) == 0
}

fn rename(person: TestClient, name: Str) {
  _ = person.send(Server.account.rename(Edit.of(person.send(Server.account.my_name()), Text(name))))
}

test "whatever is in a name, every screen keeps it apart from the text around it" {
  set_time_limit(3m)
  play(() => {
    site = sample_site()
    (admin, mara) = (site.admin, site.people[0])
    ids = [Shelf.open, Shelf.closed].flat_map(shelf => {
      admin.send(Server.board.get(shelf, none)).page.cards.map(card => copy card.summary.id)
    })

    mara.send(Server.comments.add(ids[0], "Listen at 0:12."))
    for person in site.people + [copy admin] { rename(person, worst_name) }
    set_enabled(admin, "Wes", false)

    pair = admin.send(Server.rivals.overview()).fiercest[0]
    screens: List<Text> = [
      "/",
      "/?show=closed",
      "/passages/{site.passage_ids[0]}",
      "/rivals",
      "/rivals/{pair.first.id}/{pair.second.id}",
    ]

    tab = mara.open_tab("/")
    for screen in screens + ids[..4].map(id => Text("/corrections/{id}")) {
      tab.visit(screen)
      expect tab.has_text(css("main"), "שרה")
      expect_names_to_stand_apart(tab)
    }

    expect_names_to_stand_apart(admin.open_tab("/people", browser: "office"))
  })
}
