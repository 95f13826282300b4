// Unsaved corrections that were typed before bars could move.
import json
import test_tabs { css }
import server/scenarios { TestClient, wait }
import ../share/tab { Setup }
import ./main { play_after_upgrade }
import ./helpers/screens { frets_in, open_form }
import ./helpers/users { joined, signed_in }
import ./helpers/votes { accept, suggest }

with scenarios, test_tabs

const path = "/passages/tide/correct"

// These write a draft as the release before bars could move stored it, but with the label of only
// one field.
fn part(text: Str = "", parts: [Text] = []) -> Text {
  "[0,{json.encode(text)},{json.encode(text)},null,false,[{parts.join(",")}]]"
}

fn shape(kind: Str, parts: Str = "") -> Text {
  `{"kind":"`
    + kind
    + `","isOptional":false,"names":[],"parts":[`
    + parts
    + `],"rowKey":null,"hasPassword":false}`
}

fn change(names: List<Text>, shape: Text?, was: Str, now: Str) -> Text {
  "[{json.encode(names)},{json.encode(shape)},{was},{now}]"
}

fn cells(frets: [Int]) -> Text {
  part(parts: List.filled_by(8 * 96, i => {
    if i % 96 == 0 and frets.get(i / 96) is some(fret) { part("{fret}") } else { part() }
  }))
}

fn stored_draft(id: Str, began_from: [Int], typed: [Int], title: Str) -> Text {
  bar = part(parts: [part(parts: List.filled(8, part()))])
  list = shape("list", shape("text"))
  presets = [
    change(["original", "bars"], none, part(), part(parts: List.filled(3, bar))),
    change(["sheet", "bar_count"], shape("number"), part("2"), part("3")),
    change(["sheet", "cells"], list, cells([]), cells(began_from)),
  ].join(",")

  var changes = List<Text>()
  if typed != began_from {
    changes.push(change(["sheet", "cells"], list, cells(began_from), cells(typed)))
  }

  if not title.is_empty() {
    changes.push(change(["title"], shape("text"), part(), part(title)))
  }

  changes.push(change(["reason"], shape("text"), part(), part("Listen at 0:12.")))
  """
    \{"id":"{id}","place":"{path}#correction","path":"{path}",
    "key":{json.encode("tide[{presets}]")},"presets":[{presets}],"changes":[{changes.join(",")}],
    "fields":\{"reason":[\{"label":"Make your case","text":"Listen at 0:12."}],"/":[]},
    "changedAt":1803891600000}
    """
}

fn leave_draft(author: TestClient, began_from: [Int], typed: [Int], title: Str = "Eight") {
  tab = author.open_tab("/")
  id = "b419853a-3145-4ab5-b71f-{tab.stored_keys(:unsent).size.zero_pad(12)}"
  tab.store(:unsent, "stet-draft/{id}", stored_draft(id, began_from, typed, title))
  tab.close()
}

test "an earlier draft is put back in the form, lasts a reload, and is gone once it's sent" {
  set_time_limit(2m)
  play_after_upgrade(() => {
    ann = joined("ann")
    leave_draft(ann, [5, 5, 7], [5, 8, 7])
    tab = open_form(ann, "tide")
    expect tab.value("Bar 2, step 1, string 1") == "8" and tab.count(css("input.changed")) == 1
    tab.reload()
    wait(2s)
    tab.click("Put it to a vote")
    expect tab.texts(css("h1, blockquote")) == ["Eight", "Listen at 0:12."]
    expect frets_in(tab, "After") == "5 8 7" and tab.stored_keys(:unsent).is_empty()
  })
}

test "an earlier draft with only a reason is put back too, and can be discarded" {
  set_time_limit(2m)
  play_after_upgrade(() => {
    ann = joined("ann")
    leave_draft(ann, [5, 5, 7], [5, 5, 7], title: "")
    tab = open_form(ann, "tide")
    expect tab.value("Make your case") == "Listen at 0:12."
    expect tab.is_visible("You typed this earlier, and it hasn't been saved.")
    tab.click("Discard")
    wait(2s)
    expect tab.value("Make your case") == "" and tab.stored_keys(:unsent).is_empty()
    expect not tab.is_visible("Discard")
  })
}

test "an earlier draft follows its bar, whether that moves before or after it's put back" {
  set_time_limit(3m)
  play_after_upgrade(() => {
    (admin, ann) = (signed_in("admin"), joined("ann"))
    leave_draft(ann, [5, 5, 7], [5, 8, 7])
    _ = accept(admin, suggest(ann, "tide", "+5 = = 9"))
    tab = open_form(ann, "tide")
    expect tab.value("Bar 3, step 1, string 1") == "8" and tab.count(css("input.changed")) == 1
    tab.close()

    _ = accept(admin, suggest(ann, "tide", "+1 = = = ="))
    later = open_form(ann, "tide")
    later.click("Continue here")
    expect later.value("Bar 4, step 1, string 1") == "8"
    later.click("Put it to a vote")
    expect frets_in(later, "After") == "1 5 5 8 9"
  })
}

test "an earlier draft that's overtaken is refused with the reason, and kept" {
  set_time_limit(3m)
  (plan, setup, reason, bar) = each(
    ("= = =", Setup { capo: 2 }, "the capo is now at fret 2", "Bar 2"),
    ("= - +4 =", Setup {}, "its bar 2 was removed", "Removed bar 2"),
  )
  play_after_upgrade(() => {
    (admin, ann) = (signed_in("admin"), joined("ann"))
    leave_draft(ann, [5, 5, 7], [5, 8, 7])
    _ = accept(admin, suggest(ann, "tide", plan, setup: setup))
    tab = open_form(ann, "tide")
    tab.click("Put it to a vote")
    expect tab.is_visible("Your correction has been overtaken since you began, as {reason}.")
    expect tab.value("{bar}, step 1, string 1") == "8" and tab.value("Capo") == "0"
  })
}

test "an earlier draft from before an earlier correction is only listed, and can't undo that" {
  set_time_limit(2m)
  play_after_upgrade(() => {
    ann = joined("ann")
    leave_draft(ann, [5, 5, 3], [5, 8, 3])
    tab = open_form(ann, "tide")
    expect tab.has_text(css("main"), "Listen at 0:12.") and tab.value("Make your case") == ""
    expect tab.value("Bar 3, step 1, string 1") == "7" and tab.count(css("input.changed")) == 0
    expect tab.stored_keys(:unsent).size == 1
  })
}

test "an earlier draft never replaces another, but waits its turn" {
  set_time_limit(3m)
  play_after_upgrade(() => {
    ann = joined("ann")
    leave_draft(ann, [5, 5, 7], [5, 8, 7])
    leave_draft(ann, [5, 5, 7], [9, 5, 7], "Nine")
    tab = open_form(ann, "tide")
    expect tab.value("In a few words") == "Eight" and tab.has_text(css("main"), "Listen at 0:12.")
    tab.click("Put it to a vote")
    expect frets_in(tab, "After") == "5 8 7"

    // The other isn't taken up by a form that's on its way out.
    expect tab.stored_keys(:unsent) == ["stet-draft/b419853a-3145-4ab5-b71f-000000000001"]
    tab.visit(path)
    wait(2s)
    tab.click("Put it to a vote")
    expect tab.texts(css("h1")) == ["Nine"] and frets_in(tab, "After") == "9 5 7"
  })
}

test "an earlier draft that's waiting its turn doesn't take the form at Start over" {
  set_time_limit(3m)
  play_after_upgrade(() => {
    ann = joined("ann")
    leave_draft(ann, [5, 5, 7], [5, 8, 7])
    leave_draft(ann, [5, 5, 7], [9, 5, 7], "Nine")
    tab = open_form(ann, "tide")
    tab.click("Start over")
    wait(2s)
    expect tab.value("In a few words") == "Eight" and tab.count(css("input.changed")) == 0
    expect tab.stored_keys(:unsent).size == 2
  })
}
