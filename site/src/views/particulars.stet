// The figures that are in buttons and fields on the screen, for a printout, which has neither.
import ../blade { Support }
import ../desk
import ../units { mark_metres }
import ../wording

pub view Particulars() {
  (vehicle, setup) = (desk.current.vehicle, desk.current.setup)

  <dl class="particulars paper-only">
    <Particular name="Blade" figure={wording.blade_size(desk.current.blade)}/>
    <Particular name="Vehicle" figure={wording.axle_counts(vehicle)}/>
    for support in Support.all {
      <Particular name={support.label} figure="{mark_metres(setup.mark(support))} from the root"/>
    }
    <Particular
      name="Ballast"
      figure="{setup.ballast.blocks.with_noun("block", "blocks")}, {wording.ballast(vehicle, setup.ballast)}"
    />
  </dl>
}

view Particular(name: Str, figure: Str) {
  <div><dt>{name}</dt><dd>{figure}</dd></div>
}
