@import "stet/look";

@palette { color: #e9b23c; gray: warm }

body { background: #120d17 }

.poster {
  position: relative;
  width: min(100%, 100dvh - 2rem);
  aspect-ratio: 1;
}

/* Each layer is painted apart, so that thousands of still tiles aren't redrawn for every frame. */
.poster svg {
  position: absolute;
  inset: 0;
  width: 100%;
  height: 100%;
  will-change: transform;
}
