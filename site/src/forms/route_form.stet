import icons { Icon }
import extra/sortable { Sortable }
import ../desk
import ../loads { Part }
import ../route { Route }
import ./parts { FigureField, FormDialog }
import ./route_draft { BridgeDraft, RouteDraft }

// Edits `original`, or makes a new route if that's none.
pub view RouteForm(original: Route?, on.close) {
  var draft = original.map(it => RouteDraft.of(it)) else RouteDraft.blank()
  var mistake: Text? = none

  fn apply() {
    others = desk.kept.routes.filter(other => other.name != original?.name)
    finished = @draft.finish(others) catch found {
      @mistake = found.message
      return
    }

    desk.put_route(finished, replacing: original?.name)
    on.close()
  }

  <FormDialog
    title={if original is none { "A new route" } else { "The route" }}
    subject={desk.kept.routes.filter(other => other.name == original?.name)}
    is_wide
    draft={@draft}
    mistake={@mistake}
    on.apply={apply()}
    on.close={on.close()}
  >
    <label>"Route name" <input maxlength="60" value={edit @draft.name}/></label>
    <hgroup>
      <h3>"Bridges"</h3>
      <p>"Leave a limit blank if the bridge doesn't have it."</p>
    </hgroup>
    <Sortable
      items={@draft.bridges}
      id={bridge => bridge.id}
      name={bridge => bridge.name}
      label="The route's bridges"
      by_handle_only
      on.move={value.apply(edit @draft.bridges, bridge => bridge.id)}
    >
      view row(bridge) {
        at = @draft.bridges.find_where(other => other.id == bridge.id) else return
        <BridgeFields
          number={at + 1}
          bridge={edit @draft.bridges[at]}
          on.remove={@draft.bridges.retain(other => other.id != bridge.id)}
        />
      }
    </Sortable>
    <div>
      <button type="button" on.click={@draft.add_bridge()}>
        <Icon name={icons.plus}/>"Add bridge"
      </button>
    </div>
  </FormDialog>
}

view BridgeFields(number: Int, edit bridge: BridgeDraft, on.remove) {
  <div class="bridge" role="group" aria-label="Bridge {number}">
    <div class="heading">
      <input
        aria-label="Bridge name"
        placeholder="Bridge {number}"
        maxlength="60"
        value={edit @bridge.name}
      />
      <button
        type="button"
        class="ghost icon"
        aria-label="Remove bridge {number}"
        on.click={on.remove()}
      >
        <Icon name={icons.trash_2}/>
      </button>
    </div>
    <div class="fields">
      <FigureField label="Each axle" kind={:limit} text={edit @bridge.per_axle}/>
      <FigureField
        label={Part.steer.label(desk.current.vehicle)}
        kind={:limit}
        text={edit @bridge.steer}
        hint="For all steering axles together"
      />
      <FigureField label="Drive group" kind={:limit} text={edit @bridge.drive}/>
      <FigureField label="Trailer group" kind={:limit} text={edit @bridge.trailer}/>
      <FigureField label="Total weight" kind={:limit} text={edit @bridge.whole}/>
    </div>
  </div>
}
