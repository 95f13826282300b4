// An unsaved correction comes back as its author left it.
import test_tabs { BrowserTab, css }
import server/scenarios { TestClient, wait }
import ../share/tab { Setup }
import ./account { joined, signed_in }
import ./corrections { put_forward }
import ./main { play }
import ./passages { add_passage }
import ./verdicts { accept }
import ./versions { frets_in }

with scenarios, test_tabs

type Undoing = start_over | typing_back
type Return = reload | new_tab | link_and_back

// Ann's form for a correction to [1 2 3]. The other corrections are Bo's.
data Desk { admin: TestClient, ann: TestClient, bo: TestClient, passage_id: Text, tab: BrowserTab }

fn open_form(author: TestClient, passage_id: Str) -> BrowserTab {
  tab = author.open_tab("/passages/{passage_id}/correct")
  tab.set_allowed(:dialogs, true)
  tab
}

fn Desk.new() -> Desk {
  (admin, ann, bo) = (signed_in("admin"), joined("ann"), joined("bo"))
  passage_id = add_passage(bo)
  Desk { admin, ann, bo, passage_id, tab: open_form(ann, passage_id) }
}

fn Desk.type_and_undo(self, undoing: Undoing) {
  @tab.type("Bar 1, step 1, string 1", "9")
  wait(2s)
  match undoing {
    :start_over => @tab.click("Start over")
    :typing_back => @tab.type("Bar 1, step 1, string 1", "1")
  }

  wait(2s)
}

fn Desk.accept_another(self, plan: Str, setup: Setup? = none) {
  _ = accept(@admin, put_forward(@bo, @passage_id, plan, setup))
  wait(2s)
}

fn Desk.come_back(edit self, way: Return) {
  wait(2s)
  match way {
    :reload => @tab.reload()
    :new_tab => {
      @tab.close()
      @tab = open_form(@ann, @passage_id)
    }
    :link_and_back => {
      @tab.click("Rivals")
      @tab.back()
    }
  }

  wait(2s)
}

// Returns each bar's number, and what its first cell has.
fn Desk.bars(self) -> Text {
  numbers = @tab.texts(css(".bar-number"))
  bars = List.filled_by(numbers.size, i => "{numbers[i]}:{@tab.value(first_cell(i))}")
  bars.join(" ")
}

fn first_cell(bar: Int) -> Text { css("#cell-{96 * bar}") }

test "a draft that was undone and begun again keeps the tuning that it was written in" {
  set_time_limit(3m)
  (undoing, way) = (each(Undoing.all), each(Return.all))
  play(() => {
    var desk = Desk()
    desk.type_and_undo(undoing)
    desk.accept_another("= = =", Setup { tuning: :open_g })
    desk.tab.type("Bar 2, step 1, string 1", "7")
    desk.tab.type("In a few words", "Seven")
    desk.come_back(way)

    desk.tab.click("Continue here")
    expect desk.tab.has_text(css(".alert"), "overtaken, as the tuning is now Open G.")
    desk.tab.click("Put it to a vote")
    expect desk.tab.is_visible(
      "Your correction has been overtaken since you began, as the tuning is now Open G."
    )
    expect desk.bars() == "1:1 2:7 3:3" and desk.tab.value("Tuning") == "standard"
    expect desk.tab.value("In a few words") == "Seven"
  })
}

test "a draft that was undone and begun again follows its bar" {
  set_time_limit(3m)
  (undoing, way) = (each(Undoing.all), each(Return.all))
  play(() => {
    var desk = Desk()
    desk.type_and_undo(undoing)
    desk.accept_another("+20 = = =")
    desk.tab.type("Bar 3, step 1, string 1", "7")
    desk.tab.type("In a few words", "Seven")
    desk.come_back(way)

    desk.tab.click("Continue here")
    expect desk.bars() == "2:1 3:7 4:3" and desk.tab.texts(css("summary")) == ["1 change"]
    desk.tab.click("Put it to a vote")
    expect frets_in(desk.tab, "After") == "20 1 7 3"
  })
}

test "a draft that was started over from today's tab comes back with no question" {
  set_time_limit(3m)
  (undoing, way) = (each(Undoing.all), each(Return.all))
  play(() => {
    var desk = Desk()
    desk.type_and_undo(undoing)
    desk.accept_another("+20 = = =")
    desk.tab.click("Start over")
    desk.tab.type("Bar 3, step 1, string 1", "7")
    desk.tab.type("In a few words", "Seven")
    desk.come_back(way)

    expect desk.bars() == "1:20 2:1 3:7 4:3" and desk.tab.texts(css("summary")) == ["1 change"]
    desk.tab.click("Put it to a vote")
    expect frets_in(desk.tab, "After") == "20 1 7 3"
  })
}
