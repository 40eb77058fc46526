// The buttons that act on the whole job.
import icons { Icon }
import ../desk
import ../forms/blade_form { BladeForm }
import ../forms/vehicle_form { VehicleForm }
import ../wording
import ./file_menu { FileMenu }

pub view Toolbar() {
  <div class="row screen-only">
    <BladeButton/>
    <VehicleButton/>
    <button
      class="ghost icon"
      aria-label="Undo"
      data-tip="Undo"
      disabled={not desk.can_undo}
      on.click={desk.go_back()}
    >
      <Icon name={icons.undo_2}/>
    </button>
    <button
      class="ghost icon"
      aria-label="Redo"
      data-tip="Redo"
      disabled={not desk.can_redo}
      on.click={desk.go_forward()}
    >
      <Icon name={icons.redo_2}/>
    </button>
    <FileMenu/>
  </div>
}

view BladeButton() {
  var is_editing = false

  <button aria-label="Edit blade" on.click={@is_editing = true}>
    <Icon name={icons.pencil}/>"Blade"
    <span class="muted wide-only">{wording.blade_size(desk.current.blade)}</span>
  </button>
  if @is_editing { <BladeForm on.close={@is_editing = false}/> }
}

view VehicleButton() {
  var is_editing = false

  <button aria-label="Edit vehicle" on.click={@is_editing = true}>
    <Icon name={icons.pencil}/>
    "Vehicle"
    <span class="muted wide-only">{wording.axle_counts(desk.current.vehicle)}</span>
  </button>
  if @is_editing { <VehicleForm on.close={@is_editing = false}/> }
}
