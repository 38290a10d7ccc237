section { min-width: 0; }
h3 { margin: 0 0 0.4rem; font-size: 1.25rem; }
p { margin: 0; }
ul { margin: 0; padding: 0; list-style: none; }

li {
  display: flex;
  align-items: center;
  justify-content: space-between;
  gap: 0.5rem;
  padding-block: 0.55rem;
  border-top: 1px solid var(--border);
}

.changes :global(:is(tr, th, td)) { background: none; }
.badge { background: color-mix(in srgb, currentColor 12%, transparent); }
.footnote { max-width: none; margin-top: 0.6rem; color: var(--muted-foreground); font-size: 0.82rem; }

.numeral {
  display: inline-block;
  width: 1.2rem;
  margin-right: 0.2rem;
  border-radius: 50%;
  color: var(--paper);
  font-size: 0.72rem;
  line-height: 1.2rem;
  text-align: center;
}
