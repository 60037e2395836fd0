// What the Save button does.
import browser
import worker
import widgets/toasts
import ./saving/svg_file
import ./studio

// Recording the story takes a moment, so a worker does it while the page plays on.
pub action save() {
  skip if running

  chosen = studio.current.map_words(it => it.phrase)
  svg = await worker.run(() => svg_file.text(chosen)) else {
    toasts.show("The poster couldn’t be made. Check your connection, and try again.", kind: :error)
    return
  }

  name = svg_file.name(chosen)
  Files.download(File([svg], name, type: "image/svg+xml"))
  toasts.show("Saved {name}. Open it in a browser to see it play.", kind: :success)
}
