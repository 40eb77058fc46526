import ../desk
import ../vehicle { steering_noun }
import ./entries { read_whole }
import ./parts { FigureField, FormDialog }
import ./vehicle_draft { VehicleDraft }

pub view VehicleForm(on.close) {
  var draft = VehicleDraft.of(desk.current.vehicle)
  var mistake: Text? = none

  fn apply() {
    vehicle = @draft.finish() catch found {
      @mistake = found.message
      return
    }

    desk.refit(desk.current.blade, vehicle)
    on.close()
  }

  <FormDialog
    title="The vehicle"
    subject={desk.current.vehicle}
    is_wide
    draft={@draft}
    mistake={@mistake}
    on.apply={apply()}
    on.close={on.close()}
  >
    <TruckFields draft={edit @draft}/>
    <TrailerFields draft={edit @draft}/>
    <BallastFields draft={edit @draft}/>
  </FormDialog>
}

view TruckFields(edit draft: VehicleDraft) {
  <hgroup><h3>"Truck"</h3><p>"Measure to the middle of each axle group."</p></hgroup>
  <div class="fields">
    <FigureField label="Steering axles" kind={:count} text={edit @draft.steer.axles}/>
    <FigureField label="Steering, empty" kind={:weight} text={edit @draft.steer.empty}/>
    <FigureField label="Drive axles" kind={:count} text={edit @draft.drive.axles}/>
    <FigureField label="Drive, empty" kind={:weight} text={edit @draft.drive.empty}/>
  </div>
  <div class="fields">
    <FigureField
      label="Steering minimum"
      kind={:weight}
      text={edit @draft.steer_minimum}
      hint="The least load on all steering axles together"
    />
    <FigureField
      label="Wheelbase"
      kind={:length}
      text={edit @draft.wheelbase}
      hint="From steering to drive"
    />
    <FigureField
      label="Turntable"
      kind={:length}
      text={edit @draft.turntable}
      hint="Ahead of the drive group"
    />
    <FigureField
      label="Room behind the cab"
      kind={:length}
      text={edit @draft.cab_room}
      hint="Ahead of the turntable"
    />
  </div>
}

view TrailerFields(edit draft: VehicleDraft) {
  <hgroup><h3>"Trailer"</h3><p>"The rear support stands over the middle of its axles."</p></hgroup>
  <div class="fields">
    <FigureField label="Trailer axles" kind={:count} text={edit @draft.trailer.axles}/>
    <FigureField label="Trailer, empty" kind={:weight} text={edit @draft.trailer.empty}/>
    <FigureField
      label="Shortest span"
      kind={:length}
      text={edit @draft.shortest_span}
      hint="Between the two supports"
    />
  </div>
}

view BallastFields(edit draft: VehicleDraft) {
  live steering_axles = read_whole(@draft.steer.axles) else desk.current.vehicle.steer.axles

  <h3>"Ballast"</h3>
  <div class="fields">
    <FigureField label="Blocks available" kind={:count} text={edit @draft.blocks}/>
    <FigureField label="Block weight" kind={:weight} text={edit @draft.block_weight}/>
    <FigureField
      label="Nose mount"
      kind={:length}
      text={edit @draft.nose}
      hint="Ahead of the steering {steering_noun(@steering_axles)}"
    />
    <FigureField
      label="Deck mount"
      kind={:length}
      text={edit @draft.deck}
      hint="Ahead of the drive group"
    />
  </div>
}
