figure { min-width: 0; margin: 0; }
canvas { height: clamp(18rem, 46dvh, 26rem); cursor: col-resize; touch-action: pan-y; }

figcaption {
  display: flex;
  flex-wrap: wrap;
  justify-content: center;
  gap: 0.2rem 1rem;
  margin-top: 0.5rem;
  color: var(--ink);
  font-size: 0.82rem;
}

span { display: flex; align-items: center; gap: 0.35rem; }
span::before { content: ""; box-sizing: content-box; width: 1.1rem; height: 3px; }
.truth::before { background: var(--ink); }
.player::before { background: var(--player); }
.forecaster::before { height: 2px; border-block: 5px solid #dbe3d2; background: var(--forecaster); }

.late::before {
  height: 10px;
  border: 1px solid;
  background: color-mix(in srgb, currentColor 15%, transparent);
}

.streak::before { height: 8px; background: #f5d257; }
.chased::before { width: 0.7rem; height: 18px; background: #d3c2f2; }
