.stage {
  display: grid;
  grid-template: minmax(0, 1fr) auto / minmax(0, 1fr);
  height: clamp(16rem, 100dvh - var(--bar-height), 54rem);
}

.window {
  position: relative;
  overflow: hidden;
  border-radius: 6px;
  box-shadow: 0 12px 40px rgb(0 0 0 / 0.5);
}

canvas { cursor: ew-resize; touch-action: none; }

.dusk {
  position: absolute;
  inset: 14% 12% auto;
  font: italic clamp(1.2rem, 3vw, 2rem) var(--font-heading);
  text-align: center;
  text-shadow: 0 2px 8px #000;
  pointer-events: none;
}

/* The side columns match `side_margin` in needle.stet, so that the thumb stays under the pointer. */
.controls {
  display: grid;
  grid-template-columns: 14% minmax(0, 1fr) 14%;
  align-items: center;
  padding-block: 0.6rem;
  text-align: center;
  font-variant-numeric: tabular-nums;
  user-select: none;
}

.controls p { margin: 0; }
.tally { line-height: 1.15; }
.tally strong { display: block; font-size: clamp(1.2rem, 3vw, 1.9rem); }
.tally.dog { color: #9cc0f7; }
.tally.cat { color: #ffab4d; }

.needle {
  grid-column: 2;
  display: grid;
  grid-template-columns: 1fr auto 1fr;
  align-items: baseline;
}

.clock { grid-area: 2 / 1; text-align: start; opacity: 0.75; }
.time-left { grid-area: 2 / 3; text-align: end; opacity: 0.75; }
.reading { grid-area: 2 / 2; }
.reading strong { font-size: 1.25rem; }

#needle {
  grid-column: 1 / -1;
  width: 100%;
  height: 1.75rem;
  touch-action: none;  /* If one finger began a scroll, the page would hear no more from any. */
  appearance: none;
  background: linear-gradient(90deg, var(--dog), #e3dccb, var(--cat)) center / 100% 6px no-repeat;
}

#needle::-webkit-slider-thumb {
  appearance: none;
  width: 1.5rem;
  height: 1.5rem;
  border: 3px solid var(--paper);
  border-radius: 50%;
  background: var(--player);
}

#needle::-moz-range-thumb {
  width: 1.1rem;
  height: 1.1rem;
  border: 3px solid var(--paper);
  border-radius: 50%;
  background: var(--player);
}
