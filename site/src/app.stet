// A planner that trades a turbine blade's weight among the axle groups that carry it.
import browser
import widgets/dialog
import widgets/shortcuts
import widgets/toasts
import widgets/tooltips
import ./desk
import ./drag
import ./printer { BrowserPrinter, Printer }
import ./undo_keys { commands }
import ./views/axle_list { AxleList }
import ./views/axle_loads { AxleLoads }
import ./views/bridges { Bridges }
import ./views/controls { Controls }
import ./views/file_menu { UnreadableNotice }
import ./views/particulars { Particulars }
import ./views/position_map { PositionMap }
import ./views/route_list { RouteList }
import ./views/saved_setups { SavedSetups }
import ./views/scene { Scene }
import ./views/toolbar { Toolbar }
import ./views/working { Working }

with Printer = BrowserPrinter {}

// Neither a file nor the example takes the place of the planner's own job without her yes.
claim before desk.replace_job(incoming) {
  desk.would_lose_work(incoming) returned false or dialog.confirm returned true
}

view Page() {
  var listener = shortcuts.Listener()

  fn press(event: KeyEvent) {
    if event.key == "Escape" { drag.abandon() }
    match @listener.press(event, commands) else return {
      :undo => desk.go_back()
      :redo => desk.go_forward()
    }
  }

  <main on.keydown={press(event)} on.mount={drag.watch_fingers(element)}>
    <header class="masthead">
      <hgroup>
        <h1>"Blade Load Across Axles"</h1>
        <p class="screen-only">
          "Slide the supports and add ballast until every bridge on a route can bear the load."
        </p>
      </hgroup>
      <Toolbar/>
    </header>
    if desk.is_unreadable { <UnreadableNotice/> }
    <section class="stage" aria-label="Setup">
      <Scene/>
      <Controls/>
      <Particulars/>
    </section>
    <div class="bench">
      <AxleLoads/>
      <PositionMap/>
      <RouteList/>
    </div>
    <SavedSetups/>
    <AxleList/>
    <Bridges/>
    <Working/>
    <dialog.ConfirmDialog/>
    <toasts.ToastList/>
    <tooltips.Tooltips/>
  </main>
}
