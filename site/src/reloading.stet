// Keeps the choices in the tab's own storage, since the address lags behind them and has no room
// for a long field.
import browser
import json { Json }
import router
import ./rules/bridges { Conditions }
import ./rules/draft { Linked }
import ./rules/story { Ending }
import ./scene/light { Light }

pub data Choices {
  old_field: Linked,
  new_field: Linked,
  conditions: Conditions,
  light: Light,
  ending: Ending,
}

// `address` is the page's, or none if that has yet to catch up with the choices.
pub data Kept { choices: Choices, address: Text? }
Kept is Json { is_saved = true }

const storage_key = "choices"

pub fn keep(kept: Kept) {
  if Storage.set(:session, storage_key, json.encode(kept)) { return }

  // There's no room, and the address is then nearer the truth than what was kept before.
  _ = Storage.set(:session, storage_key, none)
}

// What the page had kept, if it has just been reloaded.
pub fn restored() -> Kept? {
  kept = try json.try_decode<Kept>(try Storage.get(:session, storage_key))
  arrival = try window.performance.get_entries_by_type("navigation").first()
  is_reloaded = match (try arrival.as<PerformanceNavigationTiming>()).type {
    // The addresses may differ, since the old page's can change while the new one is fetched.
    :reload => true
    // This is what Chromium calls a reload that follows a failed one.
    :navigate => kept.address == router.url and has_replaced_a_page()
    :back_forward | :other => false
  }

  if is_reloaded { kept } else { none }
}

fn has_replaced_a_page() -> Bool {
  // A new tab replaces a blank page, and starts with a copy of its opener's storage.
  window.opener is none
    and window.supports("navigation")
    and window.navigation.activation?.navigation_type == :replace
}
