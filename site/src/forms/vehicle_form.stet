import ../desk
import ../vehicle { steering_noun }
import ./entries { read_whole }
import ./parts { FormDialog, LengthField, NumberField }
import ./vehicle_draft { VehicleDraft }

pub view VehicleForm(on.close) {
  var draft = VehicleDraft.of(desk.current.vehicle)
  var mistake: Text? = none

  fn apply() {
    vehicle = @draft.finish() catch found {
      @mistake = found.message
      return
    }

    desk.refit(desk.current.blade, vehicle)
    on.close()
  }

  <FormDialog
    title="The vehicle"
    subject={desk.current.vehicle}
    is_wide
    draft={@draft}
    mistake={@mistake}
    on.apply={apply()}
    on.close={on.close()}
  >
    <TruckFields draft={edit @draft}/>
    <TrailerFields draft={edit @draft}/>
    <BallastFields draft={edit @draft}/>
  </FormDialog>
}

view TruckFields(edit draft: VehicleDraft) {
  <hgroup><h3>"Truck"</h3><p>"Measure to the middle of each axle group."</p></hgroup>
  <div class="fields">
    <NumberField label="Steering axles" unit="" number={edit @draft.steer.axles}/>
    <NumberField label="Steering, empty" number={edit @draft.steer.empty}/>
    <NumberField label="Drive axles" unit="" number={edit @draft.drive.axles}/>
    <NumberField label="Drive, empty" number={edit @draft.drive.empty}/>
  </div>
  <div class="fields">
    <NumberField
      label="Steering minimum"
      number={edit @draft.steer_minimum}
      hint="The least load on all steering axles together"
    />
    <LengthField label="Wheelbase" length={edit @draft.wheelbase} hint="From steering to drive"/>
    <LengthField label="Turntable" length={edit @draft.turntable} hint="Ahead of the drive group"/>
    <LengthField
      label="Room behind the cab"
      length={edit @draft.cab_room}
      hint="Ahead of the turntable"
    />
  </div>
}

view TrailerFields(edit draft: VehicleDraft) {
  <hgroup><h3>"Trailer"</h3><p>"The rear support stands over the middle of its axles."</p></hgroup>
  <div class="fields">
    <NumberField label="Trailer axles" unit="" number={edit @draft.trailer.axles}/>
    <NumberField label="Trailer, empty" number={edit @draft.trailer.empty}/>
    <LengthField
      label="Shortest span"
      length={edit @draft.shortest_span}
      hint="Between the two supports"
    />
  </div>
}

view BallastFields(edit draft: VehicleDraft) {
  live steering_axles = read_whole(@draft.steer.axles) else desk.current.vehicle.steer.axles

  <h3>"Ballast"</h3>
  <div class="fields">
    <NumberField label="Blocks available" unit="" number={edit @draft.blocks}/>
    <NumberField label="Block weight" number={edit @draft.block_weight}/>
    <LengthField
      label="Nose mount"
      length={edit @draft.nose}
      hint="Ahead of the steering {steering_noun(@steering_axles)}"
    />
    <LengthField label="Deck mount" length={edit @draft.deck} hint="Ahead of the drive group"/>
  </div>
}
