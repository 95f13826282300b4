// No name changes how the text around it reads.
import calls { Edit }
import test_tabs { BrowserTab, css, in_row }
import server/scenarios { TestClient, anonymous, as_user, checkpoint }
import ./account { joined_as, signed_in }
import ./main { play }

with scenarios, test_tabs

test "under People, each address is as it's spelled, on a line of its own" {
  set_time_limit(2m)
  play(() => {
    people: List<(Str, Str, Str)> = [
      ("Ed Jones", "ed.jones@example.com", "Ed Jones"),
      ("Ed Jones \u{202e}", "moc.elpmaxe@senoj.de", "Ed Jones"),
      ("Ed Jones (ed.jones@example.com)", "x@example.com", "Ed Jones (ed.jones@example.com)"),
      ("שרה כהן", "1sarah@example.com", "שרה כהן"),
    ]

    for (name, email, _) in people { _ = joined_as(name, email) }
    tab = signed_in("admin").open_tab("/people")
    for (_, email, shown) in people {
      row = "li:has([aria-label='Make {email} admin'])"
      expect tab.texts(css("{row} .name, {row} .address")) == [Text(shown), Text(email)]
      (name, address) =
        (tab.bounding_box(css("{row} .name")), tab.bounding_box(css("{row} .address")))
      expect name.y + name.height <= address.y
    }
  })
}
