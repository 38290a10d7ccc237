header { display: flex; align-items: center; justify-content: space-between; gap: 1rem; }
h2 { margin: 0; font-size: clamp(1.6rem, 3vw, 2.2rem); line-height: 1.15; outline: none; }
.pages { display: grid; grid-template-columns: minmax(0, 1fr); gap: 1.25rem; padding: 0; }
.empty { margin: 0; padding: 1.25rem; border: 1px dashed var(--border); color: var(--ink); }
.findings { display: grid; gap: 1.25rem; align-content: start; }
.clear { justify-self: start; }
.almanac :global(dialog) { background: var(--paper); color: var(--ink); }

@media (width >= 60rem) {
  .pages { grid-template-columns: minmax(0, 2fr) minmax(0, 3fr); column-gap: 1.75rem; }
  .pages :global(.days) { grid-column: 1 / -1; }
}
