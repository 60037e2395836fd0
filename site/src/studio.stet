// The choices that make up the poster. They're kept in the address, so that they can be sent to a
// friend, and in the tab, so that they outlast a reload.
import browser
import router
import worker
import widgets/toasts
import ./player
import ./reloading { Choices, Kept }
import ./rules/bridges { Conditions, Percent }
import ./rules/draft { Draft, Linked }
import ./rules/story { Ending }
import ./saving/svg_file { Design }
import ./scene/light { Light }
import ./scene/poster { Lettering }

const old_example = "I must do it alone"
const new_example = "We hold each other"

// What the page opened with.
var opening = reloading.restored() else Kept { choices: linked_choices(), address: router.url }

pub var old_draft = @opening.choices.old_field.draft(old_example)
pub var new_draft = @opening.choices.new_field.draft(new_example)

// Both drafts as `start_next_year` found them, until the old one is edited or the two are woven.
var last_year: (Draft, Draft)? = none

pub var conditions = @opening.choices.conditions
pub var daylight = @opening.choices.light
pub var ending = @opening.choices.ending

pub live lettering = Lettering(@old_draft.phrase, @new_draft.phrase)
pub live is_ready = @old_draft.problem is none and @new_draft.problem is none
pub live can_undo = @last_year is not none

live to_keep = Kept {
  choices: Choices {
    old_field: @old_draft.in_full(),
    new_field: @new_draft.in_full(),
    conditions: @conditions,
    light: @daylight,
    ending: @ending,
  },
  address: if update_address.running { none } else { router.url },
}

fn linked_choices() -> Choices {
  Choices {
    old_field: linked_field("old", old_example),
    new_field: linked_field("new", new_example),
    conditions: Conditions {
      wind: linked_percent("wind") else 35,
      slack: linked_percent("slack") else 60,
    },
    light: Light.from_name(router.query("light") else "") else Light.dawn,
    ending: Ending.from_name(router.query("ending") else "") else Ending.hold,
  }
}

fn linked_field(name: Str, example: Str) -> Linked {
  Linked { typed: router.query(name) else example, kept: router.query("{name}_kept") else "" }
}

fn linked_percent(name: Str) -> Percent? { Percent.of(try router.query(name)?.to_int()) }

// A reload may have come before the address had followed the last change.
task catch_up {
  if @opening.address != router.url { update_address() }
}

task keep_for_reload {
  restart on @to_keep

  loop {
    reloading.keep(@to_keep)

    // Back can show this page again, after another in the same tab has kept its own choices.
    _ = await window.next_pageshow()
  }
}

// It gathers changes for a moment, since browsers limit how often a page may change its address.
action update_address() {
  skip if running

  await sleep(400ms)
  (from, to) = (@old_draft.linked(), @new_draft.linked())
  (wind, slack) = (@conditions.wind, @conditions.slack)
  router.replace(
    "?old={from.typed}&new={to.typed}&wind={wind}&slack={slack}&light={@daylight.name}&ending={@ending.name}&old_kept={from.kept}&new_kept={to.kept}"
  )
}

pub fn type_old(text: Str) {
  @old_draft = @old_draft.retyped(text)
  @last_year = none
  player.show_old_phrase()
  update_address()
}

pub fn type_new(text: Str) {
  @new_draft = @new_draft.retyped(text)
  player.show_new_phrase()
  update_address()
}

pub fn weave() {
  @last_year = none
  player.restart()
}

// This year's bridge is the one that next year's is carried over.
pub fn start_next_year() {
  drafts = (@old_draft, @new_draft)
  type_old(copy @new_draft.typed)
  @new_draft = @new_draft.retyped("")
  @last_year = drafts
}

pub fn undo_next_year() {
  drafts = @last_year.take() else return
  @old_draft = drafts.0
  @new_draft = drafts.1
  update_address()
}

pub fn set_wind(wind: Percent) {
  @conditions.wind = wind
  update_address()
}

pub fn set_slack(slack: Percent) {
  @conditions.slack = slack
  update_address()
}

pub fn set_daylight(choice: Light) {
  @daylight = choice
  update_address()
}

pub fn set_ending(choice: Ending) {
  @ending = choice
  player.keep_on_timeline()
  update_address()
}

// Recording the story takes a moment, so a worker does it while the page plays on.
pub action save() {
  skip if running

  design = Design {
    old_phrase: @old_draft.phrase,
    new_phrase: @new_draft.phrase,
    conditions: @conditions,
    light: @daylight,
    ending: @ending,
  }

  svg = await worker.run(() => design.svg()) else {
    toasts.show("The poster couldn’t be made. Check your connection, and try again.", kind: :error)
    return
  }

  Files.download(File([svg], design.file_name(), type: "image/svg+xml"))
  toasts.show("Saved {design.file_name()}. Open it in a browser to see it play.", kind: :success)
}
