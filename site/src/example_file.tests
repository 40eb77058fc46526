// The example as its file has it, and the ways in which the tests change that.
import json
import ./example
import ./job { Job }
import ./rig { Rig }
import ./route { Route }

pub fn example_text() -> Text { json.encode(example.first_job()) }

// A change that found nothing to change would leave its test checking nothing.
pub fn patched(text: Str, was: Str, now: Str) -> Text {
  expect text.contains(was)
  text.replace(was, now)
}

pub fn example_with(was: Str, now: Str) -> Text { patched(example_text(), was, now) }

// The current setup's rear support is on this mark, whether or not it may be.
pub fn example_at(rear: Int) -> Text { example_with(`"rear":550`, `"rear":` + "{rear}") }

pub fn example_with_rig(rig: Rig) -> Text { json.encode(Job { ..example.first_job(), rig }) }

pub fn example_with_routes(routes: List<Route>) -> Text {
  json.encode(Job { ..example.first_job(), routes })
}
