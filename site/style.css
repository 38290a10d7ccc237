@import "stet/look";

@palette { color: #b8304a; gray: warm }

:root {
  --font-heading: "Iowan Old Style", "Palatino Linotype", Palatino, Georgia, "Liberation Serif", serif;
  --font-size: 15px;
  --paper: #f8f1e1;
  --ink: #2b2530;
  --brass: #d9ab52;
  --cat: #e07b1a;
  --dog: #3f74c9;
  --player: #c81e4a;
  --forecaster: #0d8577;
  --bar-height: 3.5rem;
}

html, body { background: #201b29; }

.room {
  max-width: 82rem;
  margin-inline: auto;
  padding-inline: clamp(0.5rem, 2.5vw, 2rem);
  background: none;
  color: var(--paper);
}

.room > header {
  display: flex;
  align-items: center;
  gap: 0.25rem;
  height: var(--bar-height);
}

.room > header button { color: var(--paper); }

h1 {
  margin: 0 auto 0 0;
  font-size: clamp(1rem, 4.4vw, 1.6rem);
  white-space: nowrap;
}

h2, h3 { font-family: var(--font-heading); }
h1 em { color: var(--brass); font-weight: 400; }

canvas { display: block; width: 100%; height: 100%; }

.paper {
  --muted: #ebe1cb;
  --secondary: #ebe1cb;
  --accent: #ebe1cb;
  --border: #dbd0b8;
  border-radius: 6px;
  background: var(--paper);
  color: var(--ink);
  box-shadow: 0 10px 36px rgb(0 0 0 / 0.4);
}

.report, .almanac {
  display: grid;
  grid-template-columns: minmax(0, 1fr);
  gap: 1.1rem;
  margin-bottom: 2rem;
  padding: 1rem clamp(0.9rem, 2.5vw, 2rem) 2rem;
}

/* The blur keeps a pause from being used to count the sky at leisure. */
dialog::backdrop { backdrop-filter: blur(28px) grayscale(1); background: rgb(44 34 72 / 0.6); }

/* On a short screen a question's yes would land on "Start the day", under a second tap. */
@media (height < 32rem) {
  dialog.confirm { margin-top: 0.5rem; }
}
