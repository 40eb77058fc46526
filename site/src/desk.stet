// The job that the planner is working on. Every change to it is made here, as one step for Undo.
import extra/undo
import widgets/toasts
import ./blade { Blade, Support }
import ./example
import ./job { Job }
import ./keeping { kept_job }
import ./preview
import ./rig { Ballast, Rig }
import ./route { Route }
import ./units { Mark }
import ./vehicle { Mount, Vehicle }
import ./wording

live store = kept_job(on.outside_change: forget_history())

pub const undo_steps = 200

var history = undo.History<Job>.new(max_steps: undo_steps)

// The route that has been singled out. It may since have been removed.
var picked: Text? = none

pub live kept = @store.job
pub live is_unreadable = @store.is_unreadable
pub live can_undo = @history.can_undo()
pub live can_redo = @history.can_redo()

// The rig that's on show, which in the middle of a drag isn't yet the job's.
pub live current = preview.tried else @kept.rig
pub live focus: Route? = @kept.routes.first_where(route => route.name == @picked)

pub fn stored_text() -> Text? { @store.text() }

pub fn pick(route_name: Text?) { @picked = route_name }

// Saves a change, as one step for Undo. The job that's already on show is saved again only if it
// replaces one that can't be read, for which it was just standing in.
fn keep(take changed: Job, replaces_unreadable: Bool = false) {
  preview.drop()
  is_different = changed != @kept
  if is_different { @history.record(@kept) }
  if is_different or replaces_unreadable { @store.save(changed) }
}

// What became of the job that was there.
pub type Replaced = unchanged | undoable | for_good

pub fn replace_job(incoming: Job) -> Replaced {
  (was_unreadable, is_same) = (@is_unreadable, incoming == @kept)
  keep(incoming, replaces_unreadable: was_unreadable)
  if was_unreadable { :for_good } else if is_same { :unchanged } else { :undoable }
}

pub fn would_lose_work(incoming: Job) -> Bool {
  // A job that can't be read is still the planner's, though the example stands in for it.
  @is_unreadable or (@kept != example.first_job() and incoming != @kept)
}

// Another tab has changed the job, and going back from here would erase its work.
fn forget_history() {
  preview.drop()
  @history.clear()
}

pub fn go_back() {
  preview.drop()
  var earlier = copy @kept
  if @history.undo(edit earlier) { @store.save(earlier) }
}

pub fn go_forward() {
  preview.drop()
  var later = copy @kept
  if @history.redo(edit later) { @store.save(later) }
}

pub fn use_rig(chosen: Rig) { keep(Job { ..@kept, rig: chosen }) }

// Takes a new blade or vehicle, and changes the setup no more than it has to.
pub fn refit(blade: Blade, vehicle: Vehicle) {
  fitted = Rig.fitted(blade, vehicle, @current.setup) else panic("a support has no zone")
  if fitted.setup != @current.setup {
    toasts.show("The setup no longer fitted, so it's now {wording.summary(vehicle, fitted.setup)}.")
  }

  use_rig(fitted)
}

pub fn slide(support: Support, mark: Mark) {
  var moved = copy @current
  moved.slide(support, mark)
  use_rig(moved)
}

pub fn step(support: Support, count: Int) {
  slide(support, @current.blade.step(support, @current.setup.mark(support), count))
}

pub fn move_ballast(mount: Mount) {
  var loaded = copy @current
  loaded.set_ballast(Ballast { ..loaded.setup.ballast, mount })
  use_rig(loaded)
}

pub fn save_setup(name: Str) {
  var changed = @kept
  changed.save_setup(name)
  keep(changed)
}

pub fn remove_setup(name: Str) {
  keep(Job { ..@kept, saved: @kept.saved.filter(entry => entry.name != name) })
}

pub fn put_route(edited: Route, replacing: Text?) {
  var changed = @kept
  changed.put_route(edited, replacing)
  keep(changed)
  if replacing is not none and @picked == replacing { @picked = edited.name }
}

pub fn remove_route(name: Str) {
  keep(Job { ..@kept, routes: @kept.routes.filter(route => route.name != name) })
}
