// The page's address holds the design, so that it can be sent to a friend.
import router
import web
import ./design { Design, example }
import ./rules/bridges { Conditions, Percent }
import ./rules/draft { DraftText }
import ./rules/story { Ending }
import ./scene/light { Light }
import ./studio

// The query's names, in the order that they're written. Links that have been sent rely on them.
type Parameter = old | new | wind | slack | light | ending | old_kept | new_kept

fn Parameter.given(self) -> Text? { router.query(@name) }

pub fn read() -> Design<DraftText> {
  Design {
    old_words: given_words(:old, :old_kept, example.old_words),
    new_words: given_words(:new, :new_kept, example.new_words),
    conditions: Conditions {
      wind: given_percent(:wind) else example.conditions.wind,
      slack: given_percent(:slack) else example.conditions.slack,
    },
    light: Light.from_name(Parameter.light.given() else "") else example.light,
    ending: Ending.from_name(Parameter.ending.given() else "") else example.ending,
  }
}

fn given_words(typed: Parameter, on_bridge: Parameter, if_missing: Str) -> DraftText {
  DraftText { typed: typed.given() else if_missing, on_bridge: on_bridge.given() else "" }
}

fn given_percent(parameter: Parameter) -> Percent? { Percent.of(try parameter.given()?.to_int()) }

fn Parameter.value(self, linked: Design<DraftText>) -> Text {
  match self {
    :old => linked.old_words.typed
    :new => linked.new_words.typed
    :wind => "{linked.conditions.wind}"
    :slack => "{linked.conditions.slack}"
    :light => linked.light.name
    :ending => linked.ending.name
    :old_kept => linked.old_words.on_bridge
    :new_kept => linked.new_words.on_bridge
  }
}

// It gathers changes for a moment, since browsers limit how often a page may change its address.
pub action update() {
  skip if running

  await sleep(400ms)
  linked = studio.current.map_words(it => it.for_link())
  var link: Href = "?"
  for parameter in Parameter.all {
    link = web.with_query_param(link, parameter.name, parameter.value(linked))
  }

  router.replace(link)
}
