// Keeps the design in the tab's own storage, since the address lags behind it and has no room
// for a long field.
import browser
import json { Json }
import router
import ./address
import ./design { Design }
import ./rules/draft { DraftText }
import ./studio

// `address` is the page's, or none if that has yet to catch up with the design.
pub data Snapshot { design: Design<DraftText>, address: Text? }

Snapshot is Json {
  is_saved = true
  design as "choices"
}

const storage_key = "choices"

// What the page had stored, if it has just been reloaded.
pub var restored = restore()

live latest = Snapshot {
  design: studio.current.map_words(it => it.in_full()),
  address: if address.update.running { none } else { router.url },
}

// A reload may have come before the address had followed the last change.
task catch_up {
  if @restored is some(snapshot) and snapshot.address != router.url { address.update() }
}

task store_each_change {
  restart on @latest

  loop {
    store(@latest)

    // Back can show this page again, after another in the same tab has stored its own design.
    _ = await window.next_pageshow()
  }
}

fn store(snapshot: Snapshot) {
  if Storage.set(:session, storage_key, json.encode(snapshot)) { return }

  // There's no room, and the address is then nearer the truth than what was stored before.
  _ = Storage.set(:session, storage_key, none)
}

fn restore() -> Snapshot? {
  snapshot = try json.try_decode<Snapshot>(try Storage.get(:session, storage_key))
  arrival = try window.performance.get_entries_by_type("navigation").first()
  is_reloaded = match (try arrival.as<PerformanceNavigationTiming>()).type {
    // The addresses may differ, since the old page's can change while the new one is fetched.
    :reload => true
    // This is what Chromium calls a reload that follows a failed one.
    :navigate => snapshot.address == router.url and has_replaced_a_page()
    :back_forward | :other => false
  }

  if is_reloaded { snapshot } else { none }
}

fn has_replaced_a_page() -> Bool {
  // A new tab replaces a blank page, and starts with a copy of its opener's storage.
  window.opener is none
    and window.supports("navigation")
    and window.navigation.activation?.navigation_type == :replace
}
