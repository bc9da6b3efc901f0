// The page: a map of the region, and a panel for changing its timetable.
import widgets/toasts { ToastList }
import ./ui/drawing
import ./ui/pointing
import ./ui/map { RegionMap }
import ./ui/panel { Panel }

view Page() {
  <main
    class="dark"
    on.keydown.escape={
      drawing.cancel()
      pointing.pin(none)
    }
  >
    <RegionMap/>
    <Panel/>
    <ToastList/>
  </main>
}
