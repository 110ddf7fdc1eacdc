import widgets/toasts
import ./controls { Controls }
import ./loops_panel { LoopsPanel }
import ./route_map { RouteMap }
import ./speaker { BrowserSpeaker, Speaker }

with Speaker = BrowserSpeaker {}

view Page() {
  <div class="app dark">
    <header><h1>"Night Service to Bed"</h1></header>
    <main>
      <section class="journey" aria-label="The journey">
        <div class="map-frame"><RouteMap/></div>
        <Controls/>
      </section>
      <LoopsPanel/>
    </main>
    <toasts.ToastList/>
  </div>
}
