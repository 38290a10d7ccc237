figure { min-width: 0; margin: 0; }
h3 { margin: 0 0 0.4rem; font-size: 1.25rem; }
canvas { height: 15rem; }

figcaption {
  display: flex;
  flex-wrap: wrap;
  justify-content: center;
  gap: 0.2rem 1rem;
  margin-top: 0.25rem;
  color: var(--ink);
  font-size: 0.82rem;
}

span { display: flex; align-items: center; gap: 0.35rem; }
span::before { content: ""; width: 1.1rem; height: 2px; }
.player::before { background: var(--player); }
.forecaster::before { background: var(--forecaster); }
