import icons { Icon }
import ../desk
import ./blade_draft { BladeDraft }
import ./parts { FormDialog, LengthField, NumberField }

pub view BladeForm(on.close) {
  var draft = BladeDraft.of(desk.current.blade)
  var mistake: Text? = none

  fn apply() {
    blade = @draft.finish() catch found {
      @mistake = found.message
      return
    }

    desk.refit(blade, desk.current.vehicle)
    on.close()
  }

  <FormDialog
    title="The blade"
    subject={desk.current.blade}
    draft={@draft}
    mistake={@mistake}
    on.apply={apply()}
    on.close={on.close()}
  >
    <div class="fields">
      <LengthField label="Length" length={edit @draft.length}/>
      <NumberField label="Weight" number={edit @draft.weight} hint="With any frames fixed to it"/>
      <LengthField label="Balance point" length={edit @draft.balance} hint="From the root"/>
    </div>
    <hgroup>
      <h3>"Tolerances"</h3>
      <p>"How far the real blade may be from its data sheet, plus or minus. Blank means zero."</p>
    </hgroup>
    <div class="fields">
      <NumberField label="Weight tolerance" number={edit @draft.weight_tolerance}/>
      <LengthField label="Balance tolerance" length={edit @draft.balance_tolerance}/>
    </div>
    <hgroup>
      <h3>"Clamping zones"</h3>
      <p>"Measured from the root, with at least one on each side of the balance point."</p>
    </hgroup>
    for i, zone in @draft.zones {
      <div class="zone-fields">
        <LengthField label="Zone {i + 1} starts" length={edit @draft.zones[i].from}/>
        <LengthField label="Zone {i + 1} ends" length={edit @draft.zones[i].to}/>
        <button
          type="button"
          class="ghost icon"
          aria-label="Remove zone {i + 1}"
          on.click={@draft.zones.retain(other => other.id != zone.id)}
        >
          <Icon name={icons.trash_2}/>
        </button>
      </div>
    }
    <div>
      <button type="button" on.click={@draft.add_zone()}>
        <Icon name={icons.plus}/>"Add zone"
      </button>
    </div>
  </FormDialog>
}
