// Keeps the design in the tab's own storage, since the address lags behind it and has no room
// for a long field.
import browser
import json { Json }
import router
import ./design { Design }
import ./rules/draft { DraftText }

// `address` is the page's, or none if that has yet to catch up with the design.
pub data Snapshot { design: Design<DraftText>, address: Text? }

Snapshot is Json {
  is_saved = true
  design as "choices"
}

const storage_key = "choices"

pub fn store(snapshot: Snapshot) {
  if Storage.set(:session, storage_key, json.encode(snapshot)) { return }

  // There's no room, and the address is then nearer the truth than what was stored before.
  _ = Storage.set(:session, storage_key, none)
}

// What the page had stored, if it has just been reloaded.
pub fn restored() -> Snapshot? {
  snapshot = try json.try_decode<Snapshot>(try Storage.get(:session, storage_key))
  arrival = try window.performance.get_entries_by_type("navigation").first()
  is_reloaded = match (try arrival.as<PerformanceNavigationTiming>()).type {
    // The addresses may differ, since the old page's can change while the new one is fetched.
    :reload => true
    // This is what Chromium calls a reload that follows a failed one.
    :navigate => snapshot.address == router.url and has_replaced_a_page()
    :back_forward | :other => false
  }

  if is_reloaded { snapshot } else { none }
}

fn has_replaced_a_page() -> Bool {
  // A new tab replaces a blank page, and starts with a copy of its opener's storage.
  window.opener is none
    and window.supports("navigation")
    and window.navigation.activation?.navigation_type == :replace
}
