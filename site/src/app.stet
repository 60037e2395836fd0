import extra/zoomable { Zoomable }
import widgets/toasts { ToastList }
import ./controls { Controls }
import ./picture { Backdrop, Foreground }
import ./player { Transport }
import ./scene/poster
import ./studio

// The page writes to no storage but this tab's own.
claim before Storage.set(area, _, _) { area == :session }
claim never uses Storage except [Storage.get, Storage.set]

view Page() {
  live description =
    poster.description(studio.current.old_words.phrase, studio.current.new_words.phrase)

  <main class="dark">
    <header>
      <h1>"Words Across the Gorge"</h1>
      <p>"Weave a phrase into a grass bridge, and let an old one carry it across."</p>
    </header>
    <section class="stage" id="stage">
      <Zoomable label="The poster" most={4.0}>
        <div class="poster" role="img" aria-label={@description}>
          <Backdrop light={studio.current.light}/>
          <Foreground
            pieces={poster.frame(studio.lettering, studio.current.conditions, player.time)}
          />
        </div>
      </Zoomable>
      <Transport/>
    </section>
    <Controls/>
    <footer>
      "The real bridge is Q’eswachaka, over the Apurímac River in Peru. Each year four Quechua "
      "communities twist grass into cable and build it anew: Huinchiri, Chaupibanda, Choccayhua and "
      "Ccollana Quehue."
    </footer>
    <ToastList/>
  </main>
}
