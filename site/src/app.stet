// The page: a map of the region, and a panel for changing its timetable.
import widgets/toasts { ToastList }
import ./ui/map { RegionMap }
import ./ui/panel { Panel }

view Page() {
  <main class="dark">
    <RegionMap/>
    <Panel/>
    <ToastList/>
  </main>
}
