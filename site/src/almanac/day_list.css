h3 { margin: 0; font-size: 1.25rem; }
.hint { margin: 0.2rem 0 0.4rem; color: var(--muted-foreground); font-size: 0.9rem; }
.days :global(:is(tr, th, td)) { background: none; }
.footnote { max-width: none; margin: 0.6rem 0 0; color: var(--muted-foreground); font-size: 0.82rem; }
