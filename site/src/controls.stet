// The form beside the poster.
import icons { Icon }
import ./download
import ./editing
import ./rules/bridges { Percent }
import ./rules/draft { Draft }
import ./rules/phrase { Problem, max_letters }
import ./scene/light { Light }
import ./studio

pub view Controls() {
  <div class="controls">
    <Phrases/>
    <Slider
      label="Wind"
      low="still"
      high="gale"
      amount={studio.current.conditions.wind}
      on.slide={editing.set_wind(value)}
    />
    <Slider
      label="Slack"
      low="taut"
      high="deep"
      amount={studio.current.conditions.slack}
      on.slide={editing.set_slack(value)}
    />
    <div class="setting">
      <span id="light">"Light"</span>
      <div class="segmented" role="group" aria-labelledby="light">
        for choice in Light.all {
          <button
            aria-pressed={choice == studio.current.light}
            on.click={editing.set_light(choice)}
          >
            {choice.label}
          </button>
        }
      </div>
    </div>
    <label>
      <input
        type="checkbox"
        role="switch"
        checked={studio.current.ending == :repeat}
        on.change={editing.set_ending(if checked { :repeat } else { :hold })}
      />
      "Repeat the story when it ends"
    </label>
    <button
      class="save"
      disabled={not studio.is_ready}
      aria-busy={download.save.running}
      on.click={download.save()}
    >
      <Icon name={icons.download}/>"Save the animated poster"
    </button>
  </div>
}

view Phrases() {
  fn weave() {
    editing.weave()
    Window.scroll_into_view("stage")
  }

  fn let_this_one_go_next() {
    editing.let_this_one_go_next()
    Window.focus("new-phrase")
  }

  fn undo() {
    editing.undo()
    Window.focus("new-phrase")
  }

  <form on.submit={weave()}>
    <PhraseField
      id="old-phrase"
      label="A phrase to let go of"
      entry={studio.current.old_words}
      on.retype={editing.type_old(value)}
    />
    <PhraseField
      id="new-phrase"
      label="A phrase to take its place"
      entry={studio.current.new_words}
      on.retype={editing.type_new(value)}
    />
    <small id="break-hint">
      "A long phrase breaks into two rows. To choose where, type a bar, as in “let | go”."
    </small>
    <div class="actions">
      <button class="primary" disabled={not studio.is_ready}>"Weave it across"</button>
      if editing.can_undo { <button type="button" on.click={undo()}>"Undo"</button> }
      <button
        type="button"
        class="ghost"
        disabled={studio.current.new_words.problem is not none}
        on.click={let_this_one_go_next()}
      >
        "Let this one go next"
      </button>
    </div>
  </form>
}

view PhraseField(id: Literal, label: Str, entry: Draft, on.retype: Text) {
  <div class="phrase">
    <label for={id}>{label}</label>
    <input
      id={id}
      autocomplete="off"
      aria-invalid={entry.problem is some(problem) and problem != :blank}
      aria-describedby="{id}-advice break-hint"
      value={entry.typed}
      on.input={on.retype(value)}
    />
    <small id="{id}-advice" role="status">
      if entry.problem is some(problem) { {advice(problem)} }
    </small>
  </div>
}

fn advice(problem: Problem) -> Text {
  match problem {
    :blank => "Type a few words, up to two rows of {max_letters} characters."
    :too_long(count) =>
      "These {count} characters must divide into two rows of at most {max_letters}."
    :no_tiles(character) => "There are no tiles for “{character}”. Try A to Z, or digits."
    :extra_bar => "There’s more than one bar. Use just one, where the rows break."
    :empty_row => "A row is empty. Put words on both sides of the bar."
    :long_row(half, count) =>
      "A row holds {max_letters} characters, and the {half.name} row has {count}."
  }
}

view Slider(label: Str, low: Str, high: Str, amount: Percent, on.slide: Percent) {
  <div class="setting">
    <span aria-hidden="true">{label}</span>
    <small>{low}</small>
    <input
      type="range"
      aria-label={label}
      min="0"
      max="100"
      value={amount}
      on.input={on.slide(value)}
    />
    <small>{high}</small>
  </div>
}
