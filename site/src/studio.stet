// The choices that make up the poster. They're kept in the address, so that they can be sent to a
// friend, and in the tab, so that they outlast a reload.
import browser
import router
import worker
import widgets/toasts
import ./design { Design }
import ./player
import ./reloading { Snapshot }
import ./rules/bridges { Conditions, Percent }
import ./rules/draft { Draft, DraftText }
import ./rules/story { Ending }
import ./saving/svg_file
import ./scene/light { Light }
import ./scene/poster { Lettering }

const old_example = "I must do it alone"
const new_example = "We hold each other"

// What the page opened with.
var opening = reloading.restored() else Snapshot { design: linked_design(), address: router.url }

pub var current = @opening.design.with_words(
  @opening.design.old_words.draft(old_example),
  @opening.design.new_words.draft(new_example),
)

// Each has a name of its own, so that what's drawn from one isn't made again when another changes.
pub live old_draft = @current.old_words
pub live new_draft = @current.new_words
pub live conditions = @current.conditions
pub live daylight = @current.light
pub live ending = @current.ending

// Both drafts as `start_next_year` found them, until the old one is edited or the two are woven.
var last_year: (Draft, Draft)? = none

pub live lettering = Lettering(@old_draft.phrase, @new_draft.phrase)
pub live is_ready = @old_draft.problem is none and @new_draft.problem is none
pub live can_undo = @last_year is not none

live snapshot = Snapshot {
  design: @current.map_words(it => it.in_full()),
  address: if update_address.running { none } else { router.url },
}

fn linked_design() -> Design<DraftText> {
  Design {
    old_words: linked_field("old", old_example),
    new_words: linked_field("new", new_example),
    conditions: Conditions {
      wind: linked_percent("wind") else 35,
      slack: linked_percent("slack") else 60,
    },
    light: Light.from_name(router.query("light") else "") else Light.dawn,
    ending: Ending.from_name(router.query("ending") else "") else Ending.hold,
  }
}

fn linked_field(name: Str, example: Str) -> DraftText {
  DraftText {
    typed: router.query(name) else example,
    on_bridge: router.query("{name}_kept") else "",
  }
}

fn linked_percent(name: Str) -> Percent? { Percent.of(try router.query(name)?.to_int()) }

// A reload may have come before the address had followed the last change.
task catch_up {
  if @opening.address != router.url { update_address() }
}

task keep_for_reload {
  restart on @snapshot

  loop {
    reloading.store(@snapshot)

    // Back can show this page again, after another in the same tab has kept its own choices.
    _ = await window.next_pageshow()
  }
}

// It gathers changes for a moment, since browsers limit how often a page may change its address.
action update_address() {
  skip if running

  await sleep(400ms)
  (from, to) = (@old_draft.for_link(), @new_draft.for_link())
  (wind, slack) = (@conditions.wind, @conditions.slack)
  router.replace(
    "?old={from.typed}&new={to.typed}&wind={wind}&slack={slack}&light={@daylight.name}&ending={@ending.name}&old_kept={from.on_bridge}&new_kept={to.on_bridge}"
  )
}

pub fn type_old(text: Str) {
  @current.old_words = @old_draft.retyped(text)
  @last_year = none
  player.show_old_phrase()
  update_address()
}

pub fn type_new(text: Str) {
  @current.new_words = @new_draft.retyped(text)
  player.show_new_phrase()
  update_address()
}

pub fn weave() {
  @last_year = none
  player.restart()
}

// This year's bridge is the one that next year's is carried over.
pub fn start_next_year() {
  drafts = (@old_draft, @new_draft)
  type_old(copy @new_draft.typed)
  @current.new_words = @new_draft.retyped("")
  @last_year = drafts
}

pub fn undo_next_year() {
  drafts = @last_year.take() else return
  @current.old_words = drafts.0
  @current.new_words = drafts.1
  update_address()
}

pub fn set_wind(wind: Percent) {
  @current.conditions.wind = wind
  update_address()
}

pub fn set_slack(slack: Percent) {
  @current.conditions.slack = slack
  update_address()
}

pub fn set_daylight(choice: Light) {
  @current.light = choice
  update_address()
}

pub fn set_ending(choice: Ending) {
  @current.ending = choice
  player.keep_on_timeline()
  update_address()
}

// Recording the story takes a moment, so a worker does it while the page plays on.
pub action save() {
  skip if running

  chosen = @current.map_words(it => it.phrase)
  svg = await worker.run(() => svg_file.text(chosen)) else {
    toasts.show("The poster couldn’t be made. Check your connection, and try again.", kind: :error)
    return
  }

  name = svg_file.name(chosen)
  Files.download(File([svg], name, type: "image/svg+xml"))
  toasts.show("Saved {name}. Open it in a browser to see it play.", kind: :success)
}
