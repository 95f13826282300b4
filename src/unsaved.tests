// An unsaved passage or correction comes back as its author left it. Those from before bars could
// move are in earlier_drafts.tests.
import calls { Seen }
import random
import test_tabs { BrowserTab, css }
import server/scenarios { TestClient, wait }
import ../share/edition { Edition }
import ../share/revision { Revision, planned }
import ../share/tab { Bar, Setup, Tuning }
import ../share/tab_text { power_chords, row_of, write_note }
import ./main { play }
import ./passages
import ./helpers/library { add_passage, details_of }
import ./helpers/screens { drawn, fill_in_details, frets_in, open_form, other_changes, paste }
import ./helpers/users { joined, signed_in }
import ./helpers/votes { accept, cast, settle, suggest }

with scenarios, test_tabs

// ## Outlasting the page

test "a passage that's being typed comes back after a reload" {
  set_time_limit(2m)
  play(() => {
    tab = joined("ann").open_tab("/new-passage")
    tab.set_allowed(:dialogs, true)
    tab.type("Song", "Low Tide")
    tab.type("Length", "4 bars")
    tab.type("Bar 4, step 1, string 1", "7")
    wait(2s)
    tab.reload()
    wait(2s)
    expect tab.value("Length") == "4" and tab.value("Bar 4, step 1, string 1") == "7"
    expect tab.value("Song") == "Low Tide"
  })
}

// Returns what each of the form's fields holds.
fn entries(tab: BrowserTab) -> List<Text> {
  cells = List.filled_by(tab.count(css(".editor input")), i => {
    tab.value("Bar {i / 48 + 1}, step {i / 6 % 8 + 1}, string {i % 6 + 1}")
  })

  labels: [Str] = ["Tuning", "Capo", "Song", "Tempo (bpm)", "In a few words", "Make your case"]
  cells + labels.filter(label => tab.is_visible(label)).map(label => tab.value(label))
}

type Making = typing | pasting | correcting

test "however a tab is made, it outlasts its page until it's saved" {
  set_time_limit(5m)
  (making, is_closed) = (each(Making.all), each(false, true))
  play(() => {
    ann = joined("ann")
    address: Text = if making == :correcting {
      "/passages/{add_passage(ann)}/correct"
    } else {
      "/new-passage"
    }

    var tab = ann.open_tab(address)
    tab.set_allowed(:dialogs, true)
    fresh = entries(tab)
    if making == :pasting { paste(tab, row_of("e B G D A D", "|", power_chords)) }
    tab.type("Bar 1, step 8, string 2", "9b")
    if making == :correcting {
      tab.type("In a few words", "It bends")
      tab.type("Make your case", "Listen at 0:12.")
    } else {
      fill_in_details(tab)
      tab.type("Capo", "Fret 3")
      tab.type("Tempo (bpm)", "80")
    }

    made = entries(tab)
    wait(2s)
    if is_closed {
      tab.close()
      tab = ann.open_tab(address)
    } else {
      tab.reload()
    }

    wait(2s)
    expect entries(tab) == made
    tab.click(if making == :correcting { "Put it to a vote" } else { "Add passage" })
    staff = if making == :correcting { "After" } else { "The tab" }
    expect drawn(tab, staff, bar: 1, string: 2) == "- - - - - - - 9b"
    tab.visit(address)
    wait(2s)
    expect entries(tab) == fresh
  })
}

test "one correction changes the setup and the bars, and a reload loses none of it" {
  set_time_limit(3m)
  play(() => {
    ann = joined("ann")
    tab = ann.open_tab("/passages/{add_passage(ann)}/correct")
    tab.click("Remove bar 3")
    tab.press_in("Insert a bar before bar 2", "enter")
    tab.click("Add a bar at the end")
    tab.type("Bar 4, step 1, string 1", "9")
    tab.type("Tuning", "Drop D")
    tab.type("Capo", "Fret 2")
    tab.type("Time", "3/4")
    tab.type("In a few words", "All of it")
    wait(2s)
    tab.set_allowed(:dialogs, true)
    tab.reload()
    wait(2s)
    tab.click("Put it to a vote")
    expect frets_in(tab, "After") == "1 2 9"
      and drawn(tab, "After", bar: 2, string: 1) == "- - - - - -"
    expect other_changes(tab) == [
      "Tuning: Standard becomes Drop D",
      "Capo: none becomes 2",
      "Time: 4/4 in eighths becomes 3/4",
      "Bar 3 is removed",
      "Bar 2 is inserted",
      "Bar 4 is inserted",
    ]
  })
}

test "a draft can still be read once its passage has been removed" {
  play(() => {
    ann = joined("ann")
    passage_id = add_passage(ann)
    tab = joined("bo").open_tab("/passages/{passage_id}/correct")
    tab.type("Make your case", "Listen at 0:12.")
    wait(2s)
    ann.send(Server.passages.remove(passage_id, Seen.of(details_of("Low Tide"))))
    wait(3s)
    expect tab.has_text(css("body"), "That passage isn't here.")
    expect tab.has_text(css("body"), "Listen at 0:12.")
  })
}

// ## When the passage is corrected meanwhile

test "someone who is editing a bar as it's corrected is told, and can start over" {
  play(() => {
    (admin, bo) = (signed_in("admin"), joined("bo"))
    passage_id = add_passage(admin)
    tab = bo.open_tab("/passages/{passage_id}/correct")
    tab.type("Bar 1, step 1, string 1", "8")
    tab.type("In a few words", "Eight")

    id = suggest(admin, passage_id, "7 = =")
    cast(bo, id, :support)
    _ = settle(admin, id)
    wait(2s)
    expect tab.has_text(css(".alert"), "has been corrected since you began")
    expect tab.value("Bar 1, step 1, string 1") == "8"
    tab.click("Put it to a vote")
    expect tab.is_visible("A bar that you changed has been corrected since you began.")

    tab.click("Start over")
    expect tab.value("Bar 1, step 1, string 1") == "7"
    tab.type("Bar 1, step 1, string 1", "8")
    tab.click("Put it to a vote")
    expect tab.texts(css(".changed")) == ["7", "8"]
  })
}

test "a draft from before a passage was corrected is shown, and can't undo that" {
  set_time_limit(2m)
  play(() => {
    (admin, bo) = (signed_in("admin"), joined("bo"))
    passage_id = add_passage(admin)
    tab = bo.open_tab("/passages/{passage_id}/correct")
    tab.type("Bar 2, step 1, string 1", "8")
    tab.type("Make your case", "Listen at 0:12.")
    wait(2s)
    tab.close()

    id = suggest(admin, passage_id, "7 = =")
    cast(bo, id, :support)
    _ = settle(admin, id)
    later = bo.open_tab("/passages/{passage_id}/correct")
    wait(2s)
    expect later.has_text(css("main"), "Listen at 0:12.")
    expect later.value("Bar 1, step 1, string 1") == "7" and later.count(css("input.changed")) == 0

    later.click("Continue here")
    later.type("In a few words", "Eight")
    later.click("Put it to a vote")
    expect frets_in(later, "After") == "7 8 3"
  })
}

test "an unsaved correction follows its bar, whether its page is open or not" {
  set_time_limit(3m)
  stays_open = each(true, false)
  play(() => {
    (admin, ann) = (signed_in("admin"), joined("ann"))
    passage_id = add_passage(ann, [5, 5, 7])
    var tab = ann.open_tab("/passages/{passage_id}/correct")
    tab.type("Bar 2, step 1, string 1", "6")
    wait(2s)
    if not stays_open { tab.close() }
    _ = accept(admin, suggest(joined("bo"), passage_id, "+5 = = ="))
    if not stays_open { tab = ann.open_tab("/passages/{passage_id}/correct") }
    wait(2s)
    if not stays_open { tab.click("Continue here") }
    expect tab.texts(css(".bar-number")) == ["2", "3", "4"]
    expect tab.value("Bar 3, step 1, string 1") == "6"
    tab.type("In a few words", "Six")
    tab.click("Put it to a vote")
    expect frets_in(tab, "After") == "5 5 6 7"
  })
}

test "an unsaved correction that's overtaken is refused with the reason, and kept" {
  set_time_limit(3m)
  (plan, setup, reason, bar) = each(
    ("= = =", Setup { tuning: :drop_d }, "the tuning is now Drop D", "Bar 3"),
    ("= = -", Setup {}, "its bar 3 was removed", "Removed bar 3"),
  )
  play(() => {
    (admin, ann) = (signed_in("admin"), joined("ann"))
    passage_id = add_passage(ann)
    tab = joined("cy").open_tab("/passages/{passage_id}/correct")
    tab.type("Bar 3, step 1, string 1", "9")
    tab.type("In a few words", "Nine")
    _ = accept(admin, suggest(ann, passage_id, plan, setup: setup))
    wait(2s)
    tab.click("Put it to a vote")
    expect tab.is_visible("Your correction has been overtaken since you began, as {reason}.")
    expect tab.value("{bar}, step 1, string 1") == "9" and tab.value("In a few words") == "Nine"
    expect tab.value("Tuning") == "standard"
  })
}

test "a draft that's brought back after a new tuning keeps the tuning that it was written in" {
  set_time_limit(2m)
  play(() => {
    (admin, ann) = (signed_in("admin"), joined("ann"))
    passage_id = add_passage(ann, [1, 2])
    tab = ann.open_tab("/passages/{passage_id}/correct")
    tab.type("Bar 1, step 1, string 1", "9")
    wait(2s)
    tab.close()
    _ = accept(admin, suggest(ann, passage_id, "= = +3", setup: Setup { tuning: :drop_d }))
    later = ann.open_tab("/passages/{passage_id}/correct")
    wait(2s)
    later.click("Continue here")
    expect later.value("Tuning") == "standard" and later.count(css(".bar")) == 2
    expect later.has_text(css("main"), "overtaken, as the tuning is now Drop D.")
  })
}

test "a draft that moves bars and changes the setup is whole after its passage is corrected" {
  set_time_limit(3m)
  play(() => {
    (admin, ann) = (signed_in("admin"), joined("ann"))
    passage_id = add_passage(ann)
    tab = ann.open_tab("/passages/{passage_id}/correct")
    tab.click("Remove bar 3")
    tab.press_in("Insert a bar before bar 1", "enter")
    tab.type("Bar 1, step 1, string 1", "9")
    tab.type("Capo", "Fret 2")
    tab.type("In a few words", "Nine")
    wait(2s)
    tab.close()

    _ = accept(admin, suggest(ann, passage_id, "= 7 ="))
    later = ann.open_tab("/passages/{passage_id}/correct")
    wait(2s)
    later.click("Continue here")
    expect later.has_text(css("main"), "overtaken, as the passage has other notes.")
    later.type("Capo", "None")
    later.click("Put it to a vote")
    expect frets_in(later, "After") == "9 1 7"
    expect other_changes(later) == ["Bar 3 is removed", "Bar 1 is inserted"]
  })
}

// ## Undoing, starting over and discarding

type Undoing = start_over | typing_back
type Return = reload | new_tab | link_and_back

// Ann's form for a correction to [1 2 3]. The other corrections are Bo's.
data Desk { admin: TestClient, ann: TestClient, bo: TestClient, passage_id: Text, tab: BrowserTab }

fn Desk.new() -> Desk {
  (admin, ann, bo) = (signed_in("admin"), joined("ann"), joined("bo"))
  passage_id = add_passage(bo)
  Desk { admin, ann, bo, passage_id, tab: open_form(ann, passage_id) }
}

fn Desk.type_and_undo(self, undoing: Undoing) {
  @tab.type("Bar 1, step 1, string 1", "9")
  wait(2s)
  match undoing {
    :start_over => @tab.click("Start over")
    :typing_back => @tab.type("Bar 1, step 1, string 1", "1")
  }

  wait(2s)
}

fn Desk.accept_another(self, plan: Str, setup: Setup? = none) {
  _ = accept(@admin, suggest(@bo, @passage_id, plan, setup: setup))
  wait(2s)
}

fn Desk.come_back(edit self, way: Return) {
  wait(2s)
  match way {
    :reload => @tab.reload()
    :new_tab => {
      @tab.close()
      @tab = open_form(@ann, @passage_id)
    }
    :link_and_back => {
      @tab.click("Rivals")
      @tab.back()
    }
  }

  wait(2s)
}

// Returns each bar's number, and what its first cell has.
fn Desk.bars(self) -> Text {
  numbers = @tab.texts(css(".bar-number"))
  bars = List.filled_by(numbers.size, i => "{numbers[i]}:{@tab.value(first_cell(i))}")
  bars.join(" ")
}

fn first_cell(bar: Int) -> Text { css("#cell-{96 * bar}") }

test "a draft that was undone and begun again keeps the tuning that it was written in" {
  set_time_limit(3m)
  (undoing, way) = (each(Undoing.all), each(Return.all))
  play(() => {
    var desk = Desk()
    desk.type_and_undo(undoing)
    desk.accept_another("= = =", Setup { tuning: :open_g })
    desk.tab.type("Bar 2, step 1, string 1", "7")
    desk.tab.type("In a few words", "Seven")
    desk.come_back(way)

    desk.tab.click("Continue here")
    expect desk.tab.has_text(css(".alert"), "overtaken, as the tuning is now Open G.")
    desk.tab.click("Put it to a vote")
    expect desk.tab.is_visible(
      "Your correction has been overtaken since you began, as the tuning is now Open G."
    )
    expect desk.bars() == "1:1 2:7 3:3" and desk.tab.value("Tuning") == "standard"
    expect desk.tab.value("In a few words") == "Seven"
  })
}

test "a draft that was undone and begun again follows its bar" {
  set_time_limit(3m)
  (undoing, way) = (each(Undoing.all), each(Return.all))
  play(() => {
    var desk = Desk()
    desk.type_and_undo(undoing)
    desk.accept_another("+20 = = =")
    desk.tab.type("Bar 3, step 1, string 1", "7")
    desk.tab.type("In a few words", "Seven")
    desk.come_back(way)

    desk.tab.click("Continue here")
    expect desk.bars() == "2:1 3:7 4:3" and desk.tab.texts(css("summary")) == ["1 change"]
    desk.tab.click("Put it to a vote")
    expect frets_in(desk.tab, "After") == "20 1 7 3"
  })
}

test "a draft that was started over from today's tab comes back with no question" {
  set_time_limit(3m)
  (undoing, way) = (each(Undoing.all), each(Return.all))
  play(() => {
    var desk = Desk()
    desk.type_and_undo(undoing)
    desk.accept_another("+20 = = =")
    desk.tab.click("Start over")
    desk.tab.type("Bar 3, step 1, string 1", "7")
    desk.tab.type("In a few words", "Seven")
    desk.come_back(way)

    expect desk.bars() == "1:20 2:1 3:7 4:3" and desk.tab.texts(css("summary")) == ["1 change"]
    desk.tab.click("Put it to a vote")
    expect frets_in(desk.tab, "After") == "20 1 7 3"
  })
}

test "a form follows its passage until it's typed in, and again once its draft is discarded" {
  set_time_limit(3m)
  play(() => {
    var desk = Desk()
    desk.accept_another("4 = =")
    expect desk.bars() == "1:4 2:2 3:3"
    desk.tab.type("In a few words", "Mine")
    desk.come_back(:reload)
    desk.accept_another("5 = =")
    expect desk.bars() == "1:4 2:2 3:3"
    desk.tab.click("Discard")
    wait(2s)
    expect desk.bars() == "1:5 2:2 3:3"
    desk.accept_another("6 = =")
    expect desk.bars() == "1:6 2:2 3:3"
  })
}

test "a form whose typing was undone follows its passage once a waiting draft is discarded" {
  set_time_limit(3m)
  play(() => {
    var desk = Desk()
    desk.tab.type("In a few words", "Mine")
    desk.accept_another("4 = =")
    desk.come_back(:reload)
    desk.tab.type("In a few words", "Undone")
    desk.tab.type("In a few words", "")
    desk.accept_another("5 = =")
    expect desk.bars() == "1:4 2:2 3:3" and desk.tab.is_visible("Continue here")
    desk.tab.click("Discard")
    wait(2s)
    expect desk.bars() == "1:5 2:2 3:3"
  })
}

test "Start over keeps the title and the reason, and leaves a draft that's waiting alone" {
  set_time_limit(3m)
  play(() => {
    var desk = Desk()
    desk.tab.type("Bar 2, step 1, string 1", "7")
    desk.tab.type("In a few words", "Seven")
    desk.accept_another("4 = =")
    desk.come_back(:reload)
    desk.tab.type("Bar 3, step 1, string 1", "8")
    desk.tab.type("In a few words", "Eight")
    desk.tab.type("Make your case", "Listen at 0:12.")
    desk.tab.click("Start over")
    desk.come_back(:reload)
    expect desk.bars() == "1:4 2:2 3:3" and desk.tab.value("In a few words") == "Eight"
    expect desk.tab.value("Make your case") == "Listen at 0:12."
    expect desk.tab.has_text(css("main"), "Seven") and desk.tab.stored_keys(:unsent).size == 2
  })
}

test "a refusal names a bar by today's number, and Start over clears the form's messages" {
  set_time_limit(3m)
  play(() => {
    desk = Desk()
    desk.tab.type("Bar 3, step 1, string 1", "25")
    desk.tab.type("In a few words", "Higher")
    desk.accept_another("+20 = = =")
    desk.tab.click("Put it to a vote")
    expect desk.tab.is_visible("“25” in bar 4 isn't a note. Use a fret from 0 to 24.")

    desk.tab.type("Bar 4, step 1, string 1", "")
    desk.tab.type("Bar 4, step 8, string 1", "9")
    desk.tab.type("Time", "3/4")
    refusal = "Bar 4 has a note that would have no step in 3/4. Move it or clear it first."
    expect desk.tab.value("Time") == "four_four" and desk.tab.is_visible(refusal)
    expect desk.tab.has_text(css("main"), "corrected since you began")

    desk.tab.click("Start over")
    expect desk.bars() == "1:20 2:1 3:2 4:3" and desk.tab.count(css("input.filled")) == 4
    expect desk.tab.value("In a few words") == "Higher" and not desk.tab.is_visible(refusal)
    expect not desk.tab.has_text(css("main"), "corrected since you began")
  })
}

test "Start over undoes a new setup and a removed bar, and a reload doesn't bring them back" {
  set_time_limit(3m)
  play(() => {
    var desk = Desk()
    desk.tab.type("Capo", "Fret 2")
    desk.tab.type("Tuning", "Drop D")
    desk.tab.type("Time", "3/4")
    desk.tab.click("Remove bar 2")
    desk.tab.type("In a few words", "A waltz")
    desk.tab.type("Make your case", "Listen at 0:12.")
    desk.tab.click("Start over")
    desk.come_back(:reload)

    expect not desk.tab.is_visible("Continue here") and desk.bars() == "1:1 2:2 3:3"
    labels: [Str] = ["Tuning", "Time", "Capo", "In a few words", "Make your case"]
    expect labels.map(label => desk.tab.value(label))
      == ["standard", "four_four", "0", "A waltz", "Listen at 0:12."]
    desk.tab.click("Put it to a vote")
    expect desk.tab.is_visible("That changes nothing in the tab.")
  })
}

// ## Any way of typing, undoing and coming back

type Rewrite = note | first_bar_inserted | first_bar_removed | tuning | capo

type Step =
  | type_note
  | insert_bar
  | give_title
  | undo(Undoing)
  | discard
  | other_accepted(Rewrite)
  | come_back(Return)

// What the form should hold. `seen` is the edition that Ann began from, or none while she hasn't.
// `opened_on` is the one that the form offered, which is a later one if she chose "Continue here".
data Typed {
  seen: Edition? = none,
  opened_on: Edition? = none,
  has_note: Bool = false,
  has_bar: Bool = false,
  title: Text = "",
}

fn Typed.is_unsaved(self) -> Bool { @has_note or @has_bar or @title != "" or @seen != @opened_on }

fn Typed.revision(self, today: Edition) -> Revision {
  seen = @seen else today
  var plan = List.filled(seen.tab.bars.size, Text("="))
  if @has_note { plan[0] = "24" }
  var revision = planned(seen, plan.join(" ") + if @has_bar { " +0" } else { "" })
  if @has_bar { revision.after.bars[plan.size] = Bar.silent(:four_four) }
  revision
}

fn Desk.today(self) -> Edition { @ann.send(Server.passages.get(@passage_id)).edition }

fn Desk.rewrite(self, rewrite: Rewrite) {
  tab = @today().tab
  (setup, rest) = (tab.setup, " =".repeat(tab.bars.size - 1))
  match rewrite {
    :first_bar_inserted if tab.bars.size < 4 => @accept_another("+20 ={rest}")
    :first_bar_removed if tab.bars.size > 1 => @accept_another("-{rest}")
    :tuning => {
      tuning = Tuning.all[(Int(setup.tuning) + 1) % Tuning.all.size]
      @accept_another("={rest}", Setup { ..setup, tuning })
    }
    :capo => @accept_another("={rest}", Setup { ..setup, capo: (setup.capo + 1) % 13 })
    else => @accept_another("{(first_fret(tab.bars[0]).to_int() else 0) % 20 + 1}{rest}")
  }
}

fn first_fret(bar: Bar) -> Text { bar.steps[0][0].map(write_note) else "" }

// Takes the step on the page, and notes what it should do.
fn Desk.act(edit self, step: Step, edit typed: Typed) {
  today = @today()
  if typed.seen is none and step is :type_note | :insert_bar | :give_title | :undo(_) {
    typed = Typed { seen: today, opened_on: today }
  }

  match step {
    :type_note => {
      @tab.type(first_cell(0), "24")
      typed.has_note = true
    }
    :insert_bar => if not typed.has_bar {
      @tab.click("Add a bar at the end")
      typed.has_bar = true
    }
    :give_title => {
      @tab.type("In a few words", "Mine")
      typed.title = "Mine"
    }
    :undo(:start_over) => {
      @tab.click("Start over")
      typed = Typed { seen: today, opened_on: today, title: typed.title }
    }
    :undo(:typing_back) => {
      bars = (typed.seen else today).tab.bars
      @tab.type(first_cell(0), first_fret(bars[0]))
      if typed.has_bar { @tab.press_in("Remove bar {bars.size + 1}", "enter") }
      @tab.type("In a few words", "")
      typed = Typed { seen: typed.seen, opened_on: typed.opened_on }
    }
    :discard => if @tab.is_visible("Discard") {
      @tab.click("Discard")
      if @tab.is_visible("Discard them all") { @tab.click("Discard them all") }
      typed = Typed {}
    }
    :other_accepted(rewrite) => @rewrite(rewrite)
    :come_back(way) => {
      @come_back(way)
      must_wait = typed.is_unsaved() and typed.opened_on != today
      expect @tab.is_visible("Continue here") == must_wait
      if must_wait { @tab.click("Continue here") }
      if typed.is_unsaved() { typed.opened_on = today } else { typed = Typed {} }
    }
  }

  wait(2s)
}

fn Desk.expect_to_show(self, typed: Typed) {
  today = @today()
  revision = typed.revision(today)
  (setup, bars) = (revision.after.setup, revision.after.bars)
  expect (@tab.value("Tuning"), @tab.value("Capo")) == (Text(setup.tuning.name), "{setup.capo}")
  expect List.filled_by(@tab.count(css(".editor .bar")), i => @tab.value(first_cell(i)))
    == bars.map(first_fret)
  expect @tab.count(css("input.changed")) == Int(typed.has_note)
  expect @tab.value("In a few words") == typed.title
  is_as_seen = revision.before.tab == today.tab and revision.before.bar_ids == today.bar_ids
  expect @tab.has_text(css("main"), "corrected since you began") != is_as_seen
  expect @tab.has_text(css("main"), "is overtaken") == not revision.fits(today)
}

fn drawn_steps(seed: Int) -> List<Step> {
  var dice = random.new(seed)
  List.filled_by(24, _ => match dice.below(10) {
    0 => Step.type_note
    1 => Step.insert_bar
    2 => Step.give_title
    3 => Step.discard
    4 | 5 => Step.undo(Undoing.all[dice.below(Undoing.all.size)])
    6 | 7 => Step.other_accepted(Rewrite.all[dice.below(Rewrite.all.size)])
    else => Step.come_back(Return.all[dice.below(Return.all.size)])
  })
}

// A run takes several seconds, so this has 20 seeds where generated steps would get 200 runs.
test "whatever is typed, undone and accepted, a draft keeps the tab that it was written for" {
  set_time_limit(3m)
  steps = drawn_steps(each(0..20))
  play(() => {
    var desk = Desk(), typed = Typed {}
    for step in steps {
      desk.act(step, edit typed)
      desk.expect_to_show(typed)
    }
  })
}
