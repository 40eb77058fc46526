// How a pointer drags the truck, the trailer, the map's dot or the ballast's slider.
//
// A drag is only shown until it's let go, and is then one step for Undo. It can be abandoned while
// its pointer is still down: by Escape, by a second finger, or by any change to the job. That
// pointer then moves nothing more.
import browser
import ./blade { Support }
import ./desk
import ./preview
import ./rig { Ballast, Setup }
import ./units { Mark }
import ./vehicle { Blocks }

pub fn try_support(support: Support, mark: Mark) {
  var moved = desk.current
  moved.slide(support, mark)
  preview.show(moved)
}

pub fn try_blocks(blocks: Blocks) {
  var loaded = desk.current
  loaded.set_ballast(Ballast { ..loaded.setup.ballast, blocks })
  preview.show(loaded)
}

// Keeps whatever was being tried.
pub fn settle() {
  if preview.tried is some(tried) { desk.use_rig(tried) }
}

pub fn abandon() { preview.drop() }

// The pointer that has hold of a control, and where it and the setup were when it came down.
pub data Hold { pointer: Int, client_x: F64, setup: Setup }

// Each control has a grip of its own, so it stays held whatever another finger does elsewhere.
pub helper grip() {
  pub var hold: Hold? = none
  pub live is_abandoned = @hold is not none and preview.tried is none

  // The last press was a finger's, and counts only if the browser takes it for a tap.
  pub var awaits_tap = false

  // Begins a drag, or returns false if this press begins none. Where a finger may have landed to
  // scroll or zoom, it takes no hold.
  pub fn grab(event: PointerEvent, finger_may_scroll: Bool = false) -> Bool {
    if event.button != 0 { return false }
    @awaits_tap = event.touch and finger_may_scroll
    if @awaits_tap { return false }
    @hold = Hold { pointer: event.id, client_x: event.client_x, setup: desk.current.setup }
    preview.show(desk.current)
    true
  }

  // This move is part of the drag.
  pub fn follows(event: PointerEvent) -> Bool { @hold?.pointer == event.id and not @is_abandoned }

  pub fn let_go(keeps_move: Bool) {
    @hold = none
    if keeps_move { settle() } else { abandon() }
  }

  // The same, for a picture, which also hears the release of a pointer that never took hold.
  pub fn let_go_if_held(keeps_move: Bool) {
    if @hold is not none { let_go(keeps_move) }
  }
}

// A second finger makes a pinch, and one that lands on a page that's still scrolling is there to
// stop it. The browser lets no page cancel that touch. Either way, whatever it has hold of is put
// back.
pub fn watch_fingers(page: HTMLElement) {
  page.on_touchstart(event => if event.touches.size > 1 or not event.cancelable { abandon() })
}
