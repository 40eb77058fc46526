import ./blade { Support }
import ./example
import ./example_file { example_at, example_with, patched }
import ./rig { Ballast, Rig }
import ./route { Bridge }
import ./units { Cm, Kg, Mark, metres_number }
import ./vehicle { Vehicle }

fn complaint_about(text: Str) -> Text? {
  _ = read_job(text) catch mistake { return mistake.message }
  none
}

// What's said of the example's file, once `good` in it has been changed to `bad`.
fn complaint(good: Str, bad: Str) -> Text? { complaint_about(example_with(good, bad)) }

test "a file is refused for what a form would refuse" {
  expect complaint(`"weight":26400`, `"weight":0`)
    == "Enter the blade's weight in whole kilograms from 1 to 1,000,000, such as 31,500."
  expect complaint(`"weight":26400`, `"weight":1`) is none
  for name in ["Coast road", "Valley lanes"] {
    expect complaint(name, "") == "Give the route a name."
    expect complaint(name, "  ") == "Give the route a name."
  }

  expect complaint("Valley lanes", "coast road") == "There's already a route called coast road."
  expect complaint("Valley lanes", "Coast road ") == "There's already a route called Coast road."
  expect complaint("Coast road", " Moor pass") == "There's already a route called Moor pass."
}

test "a file is refused for what the page would never write" {
  expect complaint("High Tarn arch", " ") == "Give each bridge on Moor pass a name."
  expect complaint("Trailer tucked in", "") == "Give each saved setup a name."
  twin = `"saved":[{"name":"Twin","setup":{"front":30,"rear":610}},`
  expect complaint(`"saved":[`, twin) == "Twin and Trailer far back are the same setup."
}

test "a file is refused if a figure is out of range, or a limit could be lost" {
  (good, bad) = each(
    (`"length":7800`, `"length":6000`),
    (`"balance":2460`, `"balance":0`),
    (`"wheelbase":576`, `"wheelbase":0`),
    (`"turntable":54`, `"turntable":577`),
    (`"axles":4`, `"axles":0`),
    (`"blocks":0`, `"blocks":13`),
    (`"drive":22000`, `"drive":-1`),
    (`"drive":22000`, `"drive":22000.5`),
    (`"drive":22000`, `"drive":22000,"drive":null`),
    (`"drive":22000`, `"Drive":22000`),
  )
  expect complaint(good, bad) is not none
}

test "a support that can't stand where a file has it is named, with its position" {
  wrong_side = "on the wrong side of the balance point, which is at"
  expect complaint(`"rear":550`, `"rear":515`)
    == "The rear support, at 51.5 m, is outside the clamping zones."
  expect complaint(`"rear":550`, `"rear":5500`)
    == "The rear support, at 550.0 m, is outside the clamping zones."
  expect complaint(`"front":30,"rear":550`, `"front":-5,"rear":550`)
    == "The front support, at -0.5 m, is outside the clamping zones."
  expect complaint(`"rear":550`, `"rear":35`)
    == "The rear support, at 3.5 m, is {wrong_side} 24.6 m."
  expect complaint(`"front":30,"rear":550`, `"front":600,"rear":550`)
    == "The front support, at 60.0 m, is {wrong_side} 24.6 m."
  expect complaint(`"balance":2460`, `"balance":5500`)
    == "The rear support, at 55.0 m, is {wrong_side} 55.0 m."
  expect complaint(`"rear":550`, `"rear":200`)
    == "The rear support, at 20.0 m, is outside the clamping zones and {wrong_side} 24.6 m."
}

test "a file whose support is on a possible balance point is refused, naming that support" {
  (rear, most, expected) = each(
    (
      420,
      1739,
      "The rear support, at 42.0 m, is on the wrong side of the balance point, which could be at 42.0 m.",
    ),
    (
      550,
      2159,
      "The front support, at 3.0 m, is on the wrong side of the balance point, which could be at 3.0 m.",
    ),
  )
  text = example_at(rear)
  field = `"balance_tolerance":`
  expect read_job(patched(text, "{field}0", "{field}{most}")).rig.blade.balance_tolerance == most
  _ = read_job(patched(text, "{field}0", "{field}{most + 1}")) catch mistake {
    expect mistake.message == expected
    return
  }

  panic("the file should be refused")
}

test "a support is judged by the data sheet, then the tolerances are, and then it's judged by them" {
  for (rear, tolerance, expected) in [
    (
      35,
      2460,
      "The rear support, at 3.5 m, is on the wrong side of the balance point, which is at",
    ),
    (550, 2460, "The balance tolerance is too large"),
    (
      550,
      2160,
      "The front support, at 3.0 m, is on the wrong side of the balance point, which could",
    ),
  ] {
    text =
      patched(example_at(rear), `"balance_tolerance":0`, `"balance_tolerance":` + "{tolerance}")
    expect (complaint_about(text) else "").starts_with(expected)
  }
}

test "a file's other broken rules are in a planner's words" {
  for (good, bad, expected) in [
    (`"blocks":0`, `"blocks":13`, "The setup has 13 blocks of ballast, but the vehicle has 12."),
    (`"blocks":0`, `"blocks":30`, "The setup has 30 blocks of ballast, but the vehicle has 12."),
    (`"length":7800`, `"length":6000`, "Zone 4 runs past the tip."),
    (`"from":22`, `"from":41`, "Zone 2 ends before it starts."),
    (`"wheelbase":576`, `"wheelbase":0`, "The wheelbase can't be zero."),
    (
      `"turntable":54`,
      `"turntable":577`,
      "The turntable has to be between the steering and drive groups.",
    ),
    ("Moor pass", "Coast road", "There's already a route called Coast road."),
    ("tucked in", "far back", "There's already a saved setup called Trailer far back."),
    (
      `"rear":610`,
      `"rear":30`,
      "In Trailer far back, the front support, at 3.0 m, isn't ahead of the rear one, at 3.0 m.",
    ),
  ] {
    expect complaint(good, bad) == expected
  }
}

test "any setup in a file is opened if it fits, and explained if not" (position: Int, blocks: u8) {
  for mark in [position, 2, 3, 30, 40, 41, 246, 419, 420, 550, 620, 621] {
    for (support, was) in [(Support.front, 30), (Support.rear, 550)] {
      said = complaint("\"{support.name}\":{was}", "\"{support.name}\":{mark}")
      if Mark.of(mark) is some(place) and example.long_blade.allows(support, place) {
        expect said is none
      } else {
        expect (said else "").starts_with("The {support.name} support, at ")
      }
    }
  }

  of_ballast = complaint(`"blocks":0`, `"blocks":` + "{blocks}") else ""
  expect of_ballast.ends_with("the vehicle has 12.") == (blocks > 12)
}

test "a file's tolerances are held to the form's rules, in a planner's words" {
  for (field, figure, expected) in [
    ("weight", -5, "is plus or minus, so it can't be negative."),
    ("balance", -1, "is plus or minus, so it can't be negative."),
    ("weight", 26_400, "can be at most 26,399 kg"),
    ("weight", 2_000_000, "can be at most 26,399 kg"),
    ("balance", 2430, "leaves the front support nowhere to stand"),
    ("balance", 2460, "is too large"),
    ("balance", Int.max_value(), "is too large"),
  ] {
    said = complaint("\"{field}_tolerance\":0", "\"{field}_tolerance\":{figure}") else ""
    expect said.starts_with("The {field} tolerance {expected}")
  }

  expect complaint(`"weight_tolerance":0`, `"weight_tolerance":26399`) is none
}

// Few names, so that they often clash.
table Name | typed: Str {
  coast    | "coast road"
  bypass   | "Bypass"
  shouted  | " BYPASS"
}

type Step =
  | weigh(Kg)
  | tolerate(Kg, Cm)
  | swap(Vehicle)
  | add_route(Name, List<Bridge>)
  | save(Name, Mark, Ballast)

// Does what the page would, or fails as its form would.
fn take_step(edit planned: Job, step: Step) {
  var (shape, truck) = (planned.rig.blade, planned.rig.vehicle)
  match step {
    :weigh(weight) => shape = BladeDraft { ..BladeDraft.of(shape), weight: "{weight}" }.finish()
    :tolerate(weight, balance) => shape = BladeDraft {
      ..BladeDraft.of(shape),
      weight_tolerance: "{weight}",
      balance_tolerance: metres_number(balance),
    }.finish()
    :swap(other) => truck = VehicleDraft.of(other).finish()
    :add_route(name, bridges) => {
      added = RouteDraft.of(Route { name: name.typed, bridges }).finish(planned.routes)
      planned.put_route(added, none)
    }
    :save(name, rear, ballast) => {
      planned.rig.slide(:rear, rear)
      planned.rig.set_ballast(ballast)
      is_saved = planned.saved.any(entry => entry.setup == planned.rig.setup)
      if not is_saved { planned.save_setup(name.typed.trim()) }
    }
  }

  planned.rig = Rig.fitted(shape, truck, planned.rig.setup) else panic("it should fit")
}

test "a job that was made with the forms opens again, just as it was" (steps: List<Step>) {
  var planned = example.first_job()
  for step in steps {
    take_step(edit planned, step) catch Mistake(_) { continue }
  }

  expect read_job(json.encode(planned)) == planned
}
