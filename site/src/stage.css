.stage {
  display: grid;
  grid-template: minmax(0, 1fr) auto / minmax(0, 1fr);
  height: clamp(16rem, 100dvh - var(--bar-height), 54rem);
}

.window {
  position: relative;
  overflow: hidden;
  border-radius: 6px;
  box-shadow: 0 12px 40px rgb(0 0 0 / 0.5);
}

canvas { cursor: ew-resize; touch-action: none; }

/* The side columns match `side_margin` in needle.stet, so that the thumb stays under the pointer. */
.controls {
  display: grid;
  grid-template-columns: 14% minmax(0, 1fr) 14%;
  align-items: center;
  padding-block: 0.6rem;
  text-align: center;
  font-variant-numeric: tabular-nums;
  user-select: none;
}

.needle { grid-column: 2; }
.controls p { margin: 0; }
.reading strong { font-size: 1.25rem; }

#needle {
  display: block;
  width: 100%;
  height: 1.75rem;
  appearance: none;
  background: linear-gradient(90deg, var(--dog), #e3dccb, var(--cat)) center / 100% 6px no-repeat;
}

#needle::-webkit-slider-thumb {
  appearance: none;
  width: 1.5rem;
  height: 1.5rem;
  border: 3px solid var(--paper);
  border-radius: 50%;
  background: var(--player);
}

#needle::-moz-range-thumb {
  width: 1.1rem;
  height: 1.1rem;
  border: 3px solid var(--paper);
  border-radius: 50%;
  background: var(--player);
}
