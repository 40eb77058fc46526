// Undo's keys, wherever they're pressed.
import random
import test_tabs { BrowserTab, css, open_tab }
import ./helpers { axle_loads, enter, supports, verdicts }

with test_tabs

const rear_field = "Rear support in metres"

// The rear support's field, the three groups' loads, and the verdict on Moor pass.
fn standing(tab: BrowserTab) -> Text {
  "{supports(tab).1}: {axle_loads(tab)[..3].join(", ")}, {verdicts(tab)[2]}"
}

test "in a support's field, Ctrl+Z is Undo and Ctrl+Shift+Z is Redo" {
  set_time_limit(120s)
  at_55 = "55.0: 7,647 kg, 19,387 kg, 22,766 kg, Closed"
  at_61 = "61.0: 7,753 kg, 20,415 kg, 21,632 kg, Open"
  tab = open_tab("/")
  (typed, clears_first) = each(("61.0", false), ("61", false), ("61.0", true))
  if clears_first { tab.type(rear_field, "") }
  enter(tab, rear_field, typed)
  tab.press("ctrl+z")
  expect standing(tab) == at_55 and tab.is_disabled("Undo")
  tab.press("ctrl+shift+z")
  expect standing(tab) == at_61 and tab.is_disabled("Redo")

  // What hasn't been entered is only dropped, and leaving the field doesn't bring it back.
  tab.type(rear_field, "58")
  tab.press("ctrl+z")
  expect standing(tab) == at_61 and tab.is_focused(rear_field)
  tab.press("tab")
  expect standing(tab) == at_61 and tab.is_disabled("Redo")
}

const fields = ["Front support in metres", rear_field, "Setup name"]
const name_field = 2

// A plain model of the two supports' positions, the field that she's in, and what she's typed
// there.
data Model {
  now: List<Text> = ["3.0", "55.0"],
  earlier: List<List<Text>> = [],
  later: List<List<Text>> = [],
  field: Int? = none,
  typed: Text? = none,
}

// What the supports' fields should say.
fn Model.shown(self) -> List<Text> {
  List.filled_by(2, at => if @field == at { @typed else @now[at] } else { @now[at] })
}

fn Model.enter(edit self) {
  entered = @shown()
  @typed = none
  if entered == @now { return }
  @earlier.push(replace(edit @now, entered))
  @later.clear()
}

fn Model.go_to(edit self, field: Int?) {
  if field != @field { @enter() }
  @field = field
}

fn Model.undo(edit self) {
  if @field == name_field or @typed.take() is not none { return }
  if @earlier.pop() is some(was) { @later.push(replace(edit @now, was)) }
}

fn Model.redo(edit self) {
  if @field == name_field { return }
  @typed = none
  if @later.pop() is some(was) { @earlier.push(replace(edit @now, was)) }
}

test "whatever keys are pressed, a support's field shows where it stands, or what she's typing" {
  set_time_limit(300s)
  var rng = random.new(each(1, 2, 3)), model = Model {}
  texts = [["1.0", "2.5", "3.0"], ["48.0", "55.0", "61.0"], ["a", "b", "c"]]
  tab = open_tab("/")
  for _ in 0..70 {
    match rng.below(10) {
      0..=4 => {
        field = rng.below(5) / 2
        model.go_to(field)
        text = texts[field][rng.below(3)]
        model.typed = text
        tab.type(fields[field], text)
        if field != name_field and rng.below(2) == 0 {
          model.enter()
          tab.press("enter")
        }
      }
      5 => {
        model.go_to(none)
        tab.focus("Edit blade")
      }
      6 => {
        model.redo()
        tab.press("ctrl+shift+z")
      }
      else => {
        model.undo()
        tab.press("ctrl+z")
      }
    }

    expect tab.texts(css(".handle")) == model.now.map(position => "{position} m")
    expect supports(tab) == (model.shown()[0], model.shown()[1])
    expect tab.is_disabled("Undo") == model.earlier.is_empty()
  }
}

test "Ctrl+Z in a setup's name or in a form undoes just the text there" {
  tab = open_tab("/")
  enter(tab, rear_field, "61.0")
  field = each("Setup name", "Weight tolerance")
  if field != "Setup name" { tab.click("Edit blade") }
  tab.type(field, "5")

  // The browser has one history for all fields, so the later presses reach the support's text.
  for _ in 0..3 { tab.press("ctrl+z") }
  expect tab.value(field) == "" and tab.is_focused(field)
  if field != "Setup name" { tab.click("Cancel") }
  expect standing(tab) == "61.0: 7,753 kg, 20,415 kg, 21,632 kg, Open"
}

test "a drag that begins with a figure half typed enters it first, as a step of its own" {
  tab = open_tab("/")
  tab.type(rear_field, "58")
  tab.point_at(css(".plot"), 10.0, 10.0)
  tab.pointer_down()
  tab.point_at(css(".plot"), tab.bounding_box(css(".plot")).width * 0.75, 10.0)
  tab.pointer_up()
  expect supports(tab).1 == "57.0"
  tab.press_in(rear_field, "ctrl+z")
  expect supports(tab) == ("3.0", "58.0")
}
