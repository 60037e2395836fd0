import ../samples { Keystrokes, phrase_of }

// What's put in a field. Random text is nearly always refused.
type Entry = good(Keystrokes) | other(Text)

fn after(entries: [Entry]) -> Draft {
  var draft = Draft("Example")
  for entry in entries {
    draft = draft.retyped(match entry {
      :good(keys) => phrase_of(keys).text
      :other(text) => text
    })
  }

  draft
}

test "a link brings back the field, its problem and its bridge" (entries: List<Entry>) {
  draft = after(entries)
  expect draft.linked().draft("Example") == draft
}
