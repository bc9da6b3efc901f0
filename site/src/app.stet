// The page: a map of the region.
import ./ui/map { RegionMap }

view Page() {
  <main class="dark">
    <RegionMap/>
  </main>
}
