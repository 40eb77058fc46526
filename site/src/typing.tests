// What has to hold for every field that takes a figure.
import test_tabs { BrowserTab, css, open_tab, role }
import ./helpers { enter, supports }

with test_tabs

table Kind | takes: Str {
  weight   | "in whole kilograms"
  length   | "up to two places after a decimal point"
  count    | "as a whole number"
}

fn Kind.mistypings(self) -> List<Text> {
  match self {
    :weight => ["26.400", "26,4", "26 t", "2e4", "+500", "26 40", "1000001"]
    :length => ["24,6", "24.655", "2.5e1", "24.600", "2 4", "4 m", "200.01"]
    :count => ["2.0", "two", "1,2", "25"]
  }
}

// `name` is what a message calls the field.
data Field { label: Text, kind: Kind, name: Text }

fn field(label: Str, kind: Kind, name: Str) -> Field { Field { label, kind, name } }

table Form | button: Str {
  blade    | "Edit blade"
  vehicle  | "Edit vehicle"
  route    | "Edit Coast road"
}

fn Form.fields(self) -> List<Field> {
  match self {
    :blade => [
      field("Length", :length, "the blade's length"),
      field("Weight", :weight, "the blade's weight"),
      field("Balance point", :length, "the balance point"),
      field("Weight tolerance", :weight, "the weight tolerance"),
      field("Balance tolerance", :length, "the balance tolerance"),
      field("Zone 1 starts", :length, "the start of zone 1"),
      field("Zone 1 ends", :length, "the end of zone 1"),
      field("Zone 2 starts", :length, "the start of zone 2"),
      field("Zone 2 ends", :length, "the end of zone 2"),
    ]
    :vehicle => [
      field("Steering axles", :count, "the steering axles"),
      field("Steering, empty", :weight, "the steering group's empty weight"),
      field("Drive axles", :count, "the drive axles"),
      field("Drive, empty", :weight, "the drive group's empty weight"),
      field("Steering minimum", :weight, "the steering minimum"),
      field("Wheelbase", :length, "the wheelbase"),
      field("Turntable", :length, "the turntable's position"),
      field("Room behind the cab", :length, "the room behind the cab"),
      field("Trailer axles", :count, "the trailer axles"),
      field("Trailer, empty", :weight, "the trailer group's empty weight"),
      field("Shortest span", :length, "the shortest span"),
      field("Blocks available", :count, "the blocks available"),
      field("Block weight", :weight, "the block weight"),
      field("Nose mount", :length, "the nose mount's position"),
      field("Deck mount", :length, "the deck mount's position"),
    ]
    :route => [
      field("Each axle", :weight, "the limit for each axle at Harbour swing bridge"),
      field("Steering axle", :weight, "the steering limit at Harbour swing bridge"),
      field("Drive group", :weight, "the drive group's limit at Harbour swing bridge"),
      field("Trailer group", :weight, "the trailer group's limit at Harbour swing bridge"),
      field("Total weight", :weight, "the total weight limit at Harbour swing bridge"),
    ]
  }
}

// The example with two zones and one bridge on the coast road, so that each label is used once.
fn open_small_job() -> BrowserTab {
  tab = open_tab("/")
  for button in ["Edit blade", "Remove zone 3", "Remove zone 1", "Apply"] { tab.click(button) }
  for button in ["Edit Coast road", "Remove bridge 2", "Apply"] { tab.click(button) }

  tab
}

// A tolerance has to be less than the blade's weight, so it goes without the first digit.
fn Field.part_of(self, figure: Str) -> Text {
  if @label == "Weight tolerance" { figure[1..] } else { figure }
}

test "every weight field takes its thousands plain, after a comma or after a space" {
  set_time_limit(180s)
  tab = open_small_job()
  for form in Form.all {
    weights = form.fields().filter(it => it.kind == :weight)
    for (typed, kept) in [("31500", "31500"), ("31,501", "31501"), ("31 502", "31502")] {
      tab.click(form.button)
      for weight in weights { tab.type(weight.label, weight.part_of(typed)) }
      tab.click("Apply")
      expect tab.count(css(".editor")) == 0

      tab.click(form.button)
      for weight in weights { expect tab.value(weight.label) == weight.part_of(kept) }
      tab.click("Cancel")
    }
  }
}

test "every field of every form explains what it refuses, and keeps that text" {
  set_time_limit(300s)
  tab = open_small_job()
  var tried = Map<Kind, Int>()
  form = each(Form.blade, Form.vehicle, Form.route)
  tab.click(form.button)
  expect tab.count(css(".editor input[inputmode]")) == form.fields().size
  for refused in form.fields() {
    // The fields of a kind take its mistypings in turn.
    tried.get_or_insert(refused.kind, -1) += 1
    typed = refused.kind.mistypings()[tried[refused.kind]]
    good = tab.value(refused.label)
    tab.type(refused.label, typed)
    tab.click("Apply")
    for words in [refused.name, refused.kind.takes, "such as "] {
      expect tab.has_text(css(".mistake"), words)
    }

    expect tab.value(refused.label) == typed
    tab.type(refused.label, good)
  }

  tab.click("Cancel")
  expect tab.texts(role(:alert)) == []
}

test "each support's field explains what it refuses, and the support stays where it is" {
  set_time_limit(180s)
  tab = open_tab("/")
  for label in ["Front support", "Rear support"] {
    for typed in ["48.25", "48,2", "1,048", "4.8e1", "48 m", ""] {
      enter(tab, "{label} in metres", typed)
      for words in [label.lower_ascii(), "steps of 0.1 m", "such as "] {
        expect tab.has_text(css(".toast"), words)
      }

      expect supports(tab) == ("3.0", "55.0") and tab.is_disabled("Undo")
      tab.reload()
    }
  }
}

test "a refusal is in view, even if Enter was pressed at the top of a tall form" {
  tab = open_small_job()
  tab.resize(390, 500)
  for form in Form.all {
    tab.click(form.button)
    enter(tab, form.fields()[0].label, "?")
    message = tab.bounding_box(css(".mistake"))
    expect 0.0 <= message.y and message.y + message.height <= 500.0
    tab.click("Cancel")
  }
}
