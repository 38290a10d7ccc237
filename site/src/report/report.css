header {
  display: flex;
  flex-wrap: wrap;
  align-items: center;
  justify-content: space-between;
  gap: 0.75rem 1.5rem;
}

header .row { --gap: 0.25rem; }
h2 { margin: 0; font-size: clamp(1.6rem, 3vw, 2.2rem); line-height: 1.15; outline: none; }
hgroup p { margin: 0.2rem 0 0; color: var(--ink); font-size: 1.05rem; }
hgroup .link-notice, hgroup .repeat-notice { color: var(--muted-foreground); font-size: 0.82rem; }
hgroup .edition { color: var(--player); font: italic 1.1rem var(--font-heading); }
hgroup .lost-notice { color: var(--player); font-size: 0.9rem; }

.figures {
  display: grid;
  grid-template-columns: repeat(4, 1fr);
  gap: 0.75rem 1.25rem;
  margin: 0;
  padding-block: 0.7rem;
  border-block: 1px solid var(--border);
}

.figures div { display: block; }
dt { color: var(--ink); font-weight: 600; }
dd { margin: 0; color: var(--muted-foreground); font-size: 0.82rem; }
dt + dd { color: var(--ink); font: 700 1.6rem/1.25 var(--font-heading); }
dd.player { color: var(--player); }
dd.forecaster { color: var(--forecaster); }

.spread { display: grid; gap: 1.25rem 1.75rem; }

@media (width >= 60rem) {
  .spread { grid-template-columns: minmax(0, 7fr) minmax(0, 3fr); }
}

@media (width < 48rem) {
  .figures { grid-template-columns: 1fr 1fr; }
}
