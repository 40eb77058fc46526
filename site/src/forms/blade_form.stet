import icons { Icon }
import ../desk
import ./blade_draft { BladeDraft }
import ./parts { FigureField, FormDialog }

pub view BladeForm(on.close) {
  var draft = BladeDraft.of(desk.current.blade)
  var mistake: Text? = none

  fn apply() {
    blade = @draft.finish() catch found {
      @mistake = found.message
      return
    }

    desk.refit(blade, desk.current.vehicle)
    on.close()
  }

  <FormDialog
    title="The blade"
    subject={desk.current.blade}
    draft={@draft}
    mistake={@mistake}
    on.apply={apply()}
    on.close={on.close()}
  >
    <div class="fields">
      <FigureField label="Length" kind={:length} text={edit @draft.length}/>
      <FigureField
        label="Weight"
        kind={:weight}
        text={edit @draft.weight}
        hint="With any frames fixed to it"
      />
      <FigureField
        label="Balance point"
        kind={:length}
        text={edit @draft.balance}
        hint="From the root"
      />
    </div>
    <hgroup>
      <h3>"Tolerances"</h3>
      <p>"How far the real blade may be from its data sheet, plus or minus. Blank means zero."</p>
    </hgroup>
    <div class="fields">
      <FigureField label="Weight tolerance" kind={:weight} text={edit @draft.weight_tolerance}/>
      <FigureField label="Balance tolerance" kind={:length} text={edit @draft.balance_tolerance}/>
    </div>
    <hgroup>
      <h3>"Clamping zones"</h3>
      <p>"Measured from the root, with at least one on each side of the balance point."</p>
    </hgroup>
    for i, zone in @draft.zones {
      <div class="zone-fields">
        <FigureField label="Zone {i + 1} starts" kind={:length} text={edit @draft.zones[i].from}/>
        <FigureField label="Zone {i + 1} ends" kind={:length} text={edit @draft.zones[i].to}/>
        <button
          type="button"
          class="ghost icon"
          aria-label="Remove zone {i + 1}"
          on.click={@draft.zones.retain(other => other.id != zone.id)}
        >
          <Icon name={icons.trash_2}/>
        </button>
      </div>
    }
    <div>
      <button type="button" on.click={@draft.add_zone()}>
        <Icon name={icons.plus}/>"Add zone"
      </button>
    </div>
  </FormDialog>
}
