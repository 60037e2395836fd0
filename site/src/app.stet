import ./picture { Backdrop, Foreground }
import ./player { RepeatSwitch, Transport }
import ./rules/bridges { Conditions }
import ./rules/phrase
import ./scene/poster { Lettering }

const lettering = Lettering(phrase.known("I must do it alone"), phrase.known("We hold each other"))

view Page() {
  <main class="dark">
    <header>
      <h1>"Words Across the Gorge"</h1>
      <p>"Weave a phrase into a grass bridge, and let an old one carry it across."</p>
    </header>
    <section class="stage" id="stage">
      <div class="poster">
        <Backdrop light={:dawn}/>
        <Foreground
          pieces={poster.frame(lettering, Conditions { wind: 35, slack: 50 }, player.time)}
        />
      </div>
      <Transport/>
    </section>
    <div class="controls"><RepeatSwitch/></div>
    <footer>
      "The real bridge is Q’eswachaka, over the Apurímac River in Peru. Each year four Quechua "
      "communities twist grass into cable and build it anew: Huinchiri, Chaupibanda, Choccayhua and "
      "Ccollana Quehue."
    </footer>
  </main>
}
