@import "stet/look";

@palette { color: #f0b93a; gray: warm }

:root { --font-heading: Georgia, "Times New Roman", serif }

html, body { background: #0f0b14 }

/* A message can make the page long enough to scroll, which mustn't push the buttons sideways. */
html { scrollbar-gutter: stable }

main {
  display: grid;
  gap: 1.1rem 2.75rem;
  max-width: 44rem;
  margin: auto;
  padding: 1rem;
  background: none;
}

/* In a wide window the poster takes all the height that it can, and the rest goes beside it. */
@media (min-width: 56rem) {
  main {
    grid-template-columns: minmax(0, max(28rem, 100dvh - 7rem)) 23rem;
    grid-template-rows: auto auto 1fr;
    justify-content: center;
    max-width: none;
  }

  .stage { grid-row: 1 / 4 }
}

h1 { color: #ffd866; font-size: 1.85rem; font-weight: normal }
header p { margin-top: 0.35rem; color: var(--muted-foreground) }
main > footer { color: var(--muted-foreground); font-size: 0.8rem }

.stage { container-type: inline-size }
.zoomable-frame { border-radius: 0; box-shadow: 0 0 0 1px #3a2c42 }

/* The zoom buttons go under the poster, where they cover none of it. */
.stage .zoomable-buttons { position: static; justify-content: end; margin-top: 0.5rem }

.poster {
  position: relative;
  width: 100cqw;
  aspect-ratio: 1;
}

/* Each layer is painted apart, so that thousands of still tiles aren't redrawn for every frame. */
.poster svg {
  position: absolute;
  inset: 0;
  width: 100%;
  height: 100%;
  will-change: opacity;
}

.transport { display: flex; align-items: center; gap: 0.4rem; margin-top: 0.75rem }
.transport div { flex: 1; min-width: 0; margin-inline-start: 0.4rem }
.narration { font: italic 1.05rem/1.3 var(--font-heading) }

/* Where there's room, they're beside the timeline, and take no height from the poster. */
@container (min-width: 40rem) {
  .stage .zoomable-buttons { position: absolute; inset: 100% 0 auto auto; margin-top: 1.6rem }
  .transport { margin-right: 7.5rem }
}

/* Room is kept for two lines, so that the controls below stay put as the narration changes. */
@media (max-width: 34rem) {
  .narration { display: flex; align-items: end; min-height: 2lh; font-size: 0.95rem }
}

input[type="range"] { display: block; width: 100% }

.controls { display: grid; gap: 0.8rem }
.controls form { gap: 0.2rem; padding-bottom: 1.1rem; border-bottom: 1px solid #2c2233 }

/* Each button keeps a column of its own, and Undo's is left empty while it's away. So none can take
   another's place under a finger, even as a message moves the row. Where it's narrow, labels wrap. */
.actions { display: grid; grid-template-columns: 1fr 3.6em fit-content(45%); gap: 0.5rem }
.actions button { height: auto; padding: 0.25rem 6px; white-space: normal }
.actions .ghost { grid-column: 3 }

.phrase { display: grid; gap: 0.25rem }
.phrase input { width: 100%; font: 1.2rem var(--font-heading) }
.phrase small { min-height: 1lh; color: #ffb59e; overflow-wrap: anywhere }
#break-hint { margin-bottom: 0.6rem; color: var(--muted-foreground) }
#old-phrase { color: #c0bfbd }
#new-phrase { color: #ffd866 }

.setting { display: grid; grid-template-columns: 3rem 2rem 1fr 2rem; align-items: center; gap: 0.4rem }
.setting > span { font-weight: 500 }
.setting .segmented { grid-column: 2 / -1; width: 100% }
.setting button { flex: 1 }

.save { min-height: 2.6rem; margin-top: 0.4rem; border: 1px solid #8a6a2a; background: none; color: #ffd866 }
.save:hover:enabled { background: #2a2014 }
