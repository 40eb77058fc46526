// The fields that set the supports and the ballast.
import browser
import icons { Icon }
import widgets/shortcuts
import widgets/toasts
import ../blade { Support }
import ../desk
import ../drag
import ../forms/entries { read_position }
import ../loads { ballast_weight }
import ../undo_keys { commands }
import ../units { kg, mark_metres, mark_number, max_mark }
import ../vehicle { Blocks, Mount }

pub view Controls() {
  <div class="controls screen-only">
    for support in Support.all { <SupportField support={support}/> }
    <BallastSlider/>
    <MountPicker/>
  </div>
}

fn enter_position(support: Support, typed: Str) {
  wanted = read_position(typed) else {
    now = mark_number(desk.current.setup.mark(support))
    toasts.show(
      "Enter the {support.name} support in steps of 0.1 m, with up to one place after a decimal point, such as {now}.",
      kind: :error,
    )
    return
  }

  desk.slide(support, wanted.units.clamp(0, max_mark))
  mark = desk.current.setup.mark(support)
  if mark != wanted.units {
    toasts.show(
      "The {support.name} support can't clamp at {wanted} m, so it's at {mark_metres(mark)}."
    )
  }
}

view SupportField(support: Support) {
  var listener = shortcuts.Listener()

  // She has typed something, and not yet entered it.
  var is_typing = false
  live position = mark_number(desk.current.setup.mark(support))

  fn hear_edit(handle: EventHandle) {
    change = browser.event_of(handle)?.as<InputEvent>() else return
    match change.input_type {
      // The browser's own undo would change the text and leave the support. It has one history for
      // all fields, so it can reach this one from another.
      "historyUndo" | "historyRedo" => change.prevent_default()
      "insertLineBreak" => @is_typing = false
      else => @is_typing = true
    }
  }

  fn drop_text(handle: EventHandle) {
    @is_typing = false
    field = browser.event_of(handle)?.target?.as<HTMLInputElement>() else return
    field.value = @position
  }

  fn press(event: KeyEvent) {
    // A listener would leave these keys to a text field.
    match @listener.press(KeyEvent { ..event, in_text_field: false }, commands) else return {
      :undo => if @is_typing { drop_text(event.handle) } else { desk.go_back() }
      :redo => {
        drop_text(event.handle)
        desk.go_forward()
      }
    }
  }

  <div class="control">
    <span class="caption">{support.label} <small>"from the root"</small></span>
    <div class="stepper">
      <button
        class="icon"
        aria-label="{support.label} towards the root"
        on.click={desk.step(support, -1)}
      >
        <Icon name={icons.chevron_left}/>
      </button>
      <span class="input">
        <input
          inputmode="decimal"
          aria-label="{support.label} in metres"
          value={@position}
          on.change={enter_position(support, value)}
          on.beforeinput={hear_edit(event.handle)}
          on.keydown={press(event)}
          on.blur={@is_typing = false}
        />
        "m"
      </span>
      <button
        class="icon"
        aria-label="{support.label} towards the tip"
        on.click={desk.step(support, 1)}
      >
        <Icon name={icons.chevron_right}/>
      </button>
    </div>
  </div>
}

view BallastSlider() {
  live grip = drag.grip()
  live ballast = desk.current.setup.ballast
  live weight = kg(ballast_weight(desk.current.vehicle, @ballast))

  fn grab(event: PointerEvent) {
    // A disabled slider hears a press, but may never hear its release.
    if desk.current.vehicle.blocks > 0 { _ = @grip.grab(event) }
  }

  // The browser moves the thumb itself, for the keys too, and doesn't know of an abandoned drag.
  fn slide(blocks: Blocks) {
    if not @grip.is_abandoned { drag.try_blocks(blocks) }
  }

  <div class="control ballast">
    <span class="caption">
      "Ballast"
      <small id="ballast">"{@ballast.blocks.with_noun("block", "blocks")}, {@weight}"</small>
    </span>
    // A slider that's let go where it began sends no change, so the pointer's events end it too.
    <input
      type="range"
      aria-label="Ballast blocks"
      min="0"
      max={desk.current.vehicle.blocks}
      disabled={desk.current.vehicle.blocks == 0}
      value={@ballast.blocks}
      on.input={slide(value)}
      on.change={drag.settle()}
      on.pointerdown={grab(event)}
      on.pointerup={@grip.let_go(keeps_move: true)}
      on.pointercancel={@grip.let_go(keeps_move: false)}
    />
  </div>
}

table effect(mount: Mount) -> Str {
  :nose => "lifts the drive group"
  :deck => "loads the truck's axles"
  :root => "lifts the trailer"
}

view MountPicker() {
  live chosen = desk.current.setup.ballast.mount

  <div class="control ballast">
    <span class="caption">"Ballast mount" <small>{effect(@chosen)}</small></span>
    <div class="segmented" role="group" aria-label="Ballast mount">
      for mount in Mount.all {
        <button aria-pressed={mount == @chosen} on.click={desk.move_ballast(mount)}>
          {mount.label}
        </button>
      }
    </div>
  </div>
}
