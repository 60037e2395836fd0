import ../samples { Keystrokes, phrase_of }

// What's put in a field. Random text is nearly always refused.
type Entry = good(Keystrokes) | other(Text)

fn after(entries: [Entry]) -> Draft {
  var draft = Draft("Example")
  for entry in entries {
    draft = draft.retyped(match entry {
      :good(keys) => phrase_of(keys).text
      :other(text) => text
    })
  }

  draft
}

test "a link brings back the field, its problem and its bridge" (entries: List<Entry>) {
  draft = after(entries)
  bridge_size = if draft.problem is none { 0 } else { draft.phrase.text.size }
  expected = if draft.typed.size <= min(200, 320 - bridge_size) {
    draft
  } else {
    Draft(draft.phrase.text)
  }

  expect draft.for_link().draft("Example") == expected
}

test "a draft that's stored in full comes back the same, however long it is" (
  entries: List<Entry>,
  pasted: Text,
  copies: u8,
) {
  draft = after(entries)
  for stored in [draft, draft.retyped(pasted.repeat(Int(copies)) + draft.typed)] {
    expect stored.in_full().draft("Other") == stored
  }
}

// Some servers refuse a query of over 2,048 bytes, which two fields and the settings have to share.
test "however much is in a field, its link is short and gives the same bridge" (
  keys: Keystrokes,
  pasted: Text,
  copies: u8,
) {
  words = phrase_of(keys).text
  for extra in [pasted, " ", "\u{a0}", "橋"] {
    draft = after([:good(keys), :other(extra.repeat(Int(copies)) + words)])
    linked = draft.for_link()
    address: Href = "?typed={linked.typed}&kept={linked.on_bridge}"
    expect "{address}".size <= 980
    expect linked.draft("Example").phrase == draft.phrase
  }
}

test "a link is short even with two full rows of the bulkiest character, and a refused field" {
  row = "♥\u{301}".repeat(24)
  bridge = Draft("{row} | {row}")
  for size in 0..=70 {
    linked = bridge.retyped("橋".repeat(size)).for_link()
    address: Href = "?typed={linked.typed}&kept={linked.on_bridge}"
    expect "{address}".size <= 980
    expect linked.draft("Example").phrase == bridge.phrase
  }
}
