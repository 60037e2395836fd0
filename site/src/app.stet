import ./picture { Backdrop, Foreground }
import ./rules/bridges { Conditions }
import ./rules/phrase { Phrase }
import ./rules/story { Time }
import ./scene/poster { Lettering }

const lettering = Lettering(phrase.known("I must do it alone"), phrase.known("We hold each other"))

var time: Time = 0

view Page() {
  <main class="dark">
    <div class="poster">
      <Backdrop light={:dawn}/>
      <Foreground pieces={poster.frame(lettering, Conditions { wind: 35, slack: 50 }, @time)}/>
    </div>
    <input
      type="range"
      aria-label="Moment in the story"
      min="0"
      max={story.length}
      value={edit @time}
    />
  </main>
}
