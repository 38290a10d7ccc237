h3 { margin: 0; font-size: 1.25rem; }
.hint { margin: 0.2rem 0 0.4rem; color: var(--muted-foreground); font-size: 0.9rem; }
.days :global(:is(tr, th, td)) { background: none; }
.footnote { max-width: none; margin: 0.6rem 0 0; color: var(--muted-foreground); font-size: 0.82rem; }
.days :global(thead :is(th, th *)) { vertical-align: bottom; white-space: normal; }
button.row-link { color: var(--primary-text); text-decoration: underline; white-space: nowrap; }

/* Where the rows are cards, their figures sit side by side, or 30 days would be a long scroll. */
@media (width <= 48rem) {
  .days :global(tbody tr) { display: flex; flex-flow: row wrap; gap: 0.3rem 0; }
  .days :global(tbody td) { flex: 0 0 25%; align-self: end; display: block; min-width: 4.5rem; padding: 0; }
  .days :global(tbody tr > :first-child) { flex-basis: 100%; }

  .days :global(tbody td::before) {
    display: block;
    float: none;
    width: auto;
    margin: 0;
    font-size: 0.72rem;
    line-height: 1.15;
  }
}
