// Plays the story, and has the controls for moving through it.
import icons { Icon }
import ./rules/story { Phase, Time, advance, phase_at }
import ./studio

fn wants_stillness() -> Bool { Window.matches_media("(prefers-reduced-motion: reduce)") }

// Someone who has asked for less motion starts at a still in which both phrases hang clear.
pub var time: Time = if wants_stillness() { Phase.cutting.start } else { 0 }
var is_playing = not wants_stillness()

task play {
  run while @is_playing

  var last_frame = (await Window.next_frame()).round()
  loop {
    now = (await Window.next_frame()).round()

    // A hidden tab gets no frames, and the story waits for it.
    elapsed = u16((now - last_frame).to_int_clamped(0, 250))
    last_frame = now
    @time = advance(@time, elapsed, studio.current.ending)
  }
}

pub fn restart() {
  @time = 0
  @is_playing = true
}

// These two bring a phrase into sight while it's being typed.
pub fn show_old_phrase() {
  if @time > Phase.cutting.start { @time = 0 }
}

pub fn show_new_phrase() {
  @time = @time.clamp(Phase.holding.start, story.length)

  // A story that repeats would play on into the return, where the phrase fades away.
  if studio.current.ending == :repeat { @is_playing = false }
}

// A poster that no longer repeats has no return to be in.
pub fn keep_on_timeline() { @time = min(@time, studio.current.ending.ends_at) }

table narration(phase: Phase) -> Str {
  :fraying                             => "The old words hang gray and frayed."
  :crossing                            => "The old words carry one last load: a golden cord."
  :handing_up                          => "The cord is handed up on the far bank."
  :drawing                             => "The cord draws the new cables over."
  :hauling                             => "Teams on both banks haul the cables tight."
  :weaving                             => "Weavers tie the new letters, working in from each end."
  :meeting or :leaving                 => "The weavers have met, and walk back along their work."
  :cutting                             => "The new words are tied, so the old ones can be cut loose."
  :falling                             => "The old words fall. The new ones dip and shudder."
  :holding                             => "The new words hold."
  :restoring or :clearing or :readying => "The story begins again."
}

pub view Transport() {
  live told = narration(phase_at(@time))

  <div class="transport">
    <button
      class="icon"
      aria-label={if @is_playing { "Pause" } else { "Play" }}
      on.click={@is_playing = not @is_playing}
    >
      if @is_playing { <Icon name={icons.pause}/> } else { <Icon name={icons.play}/> }
    </button>
    <button class="icon ghost" aria-label="Start again" on.click={restart()}>
      <Icon name={icons.rotate_ccw}/>
    </button>
    <div>
      <p class="narration">{@told}</p>
      <input
        type="range"
        aria-label="Moment in the story"
        aria-valuetext="{@time / 1_000} seconds. {@told}"
        min="0"
        max={studio.current.ending.ends_at}
        step="100"
        value={edit @time}
        on.input={@is_playing = false}
      />
    </div>
  </div>
}
