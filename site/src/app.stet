// A planner that trades a turbine blade's weight among the axle groups that carry it.
import widgets/toasts
import widgets/tooltips
import ./desk
import ./views/axle_loads { AxleLoads }
import ./views/bridges { Bridges }
import ./views/controls { Controls }
import ./views/position_map { PositionMap }
import ./views/route_list { RouteList }
import ./views/saved_setups { SavedSetups }
import ./views/scene { Scene }

view Page() {
  <main on.keydown.escape={desk.abandon()}>
    <header class="masthead">
      <hgroup>
        <h1>"Blade Load Across Axles"</h1>
        <p>"Slide the supports and add ballast until every bridge on a route can bear the load."</p>
      </hgroup>
    </header>
    <section class="stage" aria-label="Setup">
      <Scene/>
      <Controls/>
    </section>
    <div class="bench">
      <AxleLoads/>
      <PositionMap/>
      <RouteList/>
    </div>
    <SavedSetups/>
    <Bridges/>
    <toasts.ToastList/>
    <tooltips.Tooltips/>
  </main>
}
