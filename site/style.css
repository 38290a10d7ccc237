@import "stet/look";

@palette { color: #b8304a; gray: warm }

:root {
  --font-heading: "Iowan Old Style", "Palatino Linotype", Palatino, Georgia, "Liberation Serif", serif;
  --paper: #f8f1e1;
  --ink: #2b2530;
  --brass: #d9ab52;
  --cat: #e07b1a;
  --dog: #3f74c9;
  --player: #c81e4a;
  --forecaster: #0d8577;
  --bar-height: 3.5rem;
}

html, body { background: #201b29; }

.room {
  max-width: 82rem;
  margin-inline: auto;
  padding-inline: clamp(0.5rem, 2.5vw, 2rem);
  background: none;
  color: var(--paper);
}

.room > header {
  display: flex;
  align-items: center;
  gap: 0.25rem;
  height: var(--bar-height);
}

h1 {
  margin: 0 auto 0 0;
  font-size: clamp(1rem, 4.4vw, 1.6rem);
  white-space: nowrap;
}

h1 em { color: var(--brass); font-weight: 400; }

canvas { display: block; width: 100%; height: 100%; }
