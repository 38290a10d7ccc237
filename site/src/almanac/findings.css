h3 { margin: 0; font-size: 1.25rem; }
p { margin: 0.2rem 0 0; }
.finding { margin-top: 0.4rem; color: var(--player); font: 700 1.6rem/1.25 var(--font-heading); }
.finding.good { color: var(--forecaster); }
.finding.neutral { color: var(--ink); }
.basis { margin-top: 0.4rem; color: var(--muted-foreground); font-size: 0.9rem; }
