import widgets/toasts
import ./loops_panel { LoopsPanel }
import ./route_map { RouteMap }

view Page() {
  <div class="app dark">
    <header><h1>"Night Service to Bed"</h1></header>
    <main>
      <section class="journey" aria-label="The journey">
        <div class="map-frame"><RouteMap/></div>
      </section>
      <LoopsPanel/>
    </main>
    <toasts.ToastList/>
  </div>
}
