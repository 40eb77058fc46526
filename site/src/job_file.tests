import ./example
import ./rig { Ballast, Rig }
import ./route { Bridge }
import ./units { Kg, Mark }
import ./vehicle { Vehicle }

// What's said of the example's file, once `good` in it has been changed to `bad`.
fn complaint(good: Str, bad: Str) -> Text? {
  text = json.encode(example.first_job())
  expect text.contains(good)
  _ = read_job(text.replace(good, bad)) catch mistake { return mistake.message }
  none
}

test "a file is refused for what a form would refuse" {
  expect complaint(`"weight":26400`, `"weight":0`)
    == "Enter the blade's weight in whole kilograms from 1 to 1,000,000, such as 31,500."
  expect complaint(`"weight":26400`, `"weight":1`) is none
  for name in ["Coast road", "Valley lanes"] {
    expect complaint(name, "") == "Give the route a name."
    expect complaint(name, "  ") == "Give the route a name."
  }

  expect complaint("Valley lanes", "coast road") == "There's already a route called coast road."
  expect complaint("Valley lanes", "Coast road ") == "There's already a route called Coast road."
  expect complaint("Coast road", " Moor pass") == "There's already a route called Moor pass."
}

test "a file is refused for what the page would never write" {
  expect complaint("High Tarn arch", " ") == "Give each bridge on Moor pass a name."
  expect complaint("Trailer tucked in", "") == "Give each saved setup a name."
  twin = `"saved":[{"name":"Twin","setup":{"front":30,"rear":610}},`
  expect complaint(`"saved":[`, twin) == "Twin and Trailer far back are the same setup."
}

test "a file is refused if a figure is out of range, or a limit could be lost" {
  (good, bad) = each(
    (`"length":7800`, `"length":6000`),
    (`"balance":2460`, `"balance":0`),
    (`"wheelbase":576`, `"wheelbase":0`),
    (`"turntable":54`, `"turntable":577`),
    (`"axles":4`, `"axles":0`),
    (`"blocks":0`, `"blocks":13`),
    (`"drive":22000`, `"drive":-1`),
    (`"drive":22000`, `"drive":22000.5`),
    (`"drive":22000`, `"drive":22000,"drive":null`),
    (`"drive":22000`, `"Drive":22000`),
  )
  expect complaint(good, bad) is not none
}

// Few names, so that they often clash.
table Name | typed: Str {
  coast    | "coast road"
  bypass   | "Bypass"
  shouted  | " BYPASS"
}

type Step = weigh(Kg) | swap(Vehicle) | add_route(Name, List<Bridge>) | save(Name, Mark, Ballast)

// Does what the page would, or fails as its form would.
fn take_step(edit planned: Job, step: Step) {
  var (shape, truck) = (planned.rig.blade, planned.rig.vehicle)
  match step {
    :weigh(weight) => shape = BladeDraft { ..BladeDraft.of(shape), weight: "{weight}" }.finish()
    :swap(other) => truck = VehicleDraft.of(other).finish()
    :add_route(name, bridges) => {
      added = RouteDraft.of(Route { name: name.typed, bridges }).finish(planned.routes)
      planned.put_route(added, none)
    }
    :save(name, rear, ballast) => {
      planned.rig.slide(:rear, rear)
      planned.rig.set_ballast(ballast)
      is_saved = planned.saved.any(entry => entry.setup == planned.rig.setup)
      if not is_saved { planned.save_setup(name.typed.trim()) }
    }
  }

  planned.rig = Rig.fitted(shape, truck, planned.rig.setup) else panic("it should fit")
}

test "a job that was made with the forms opens again, just as it was" (steps: List<Step>) {
  var planned = example.first_job()
  for step in steps {
    take_step(edit planned, step) catch Mistake(_) { continue }
  }

  expect read_job(json.encode(planned)) == planned
}
