.masthead {
  display: grid;
  grid-template-columns: 1fr auto 1fr;
  align-items: baseline;
  margin: 0;
  padding-bottom: 0.3rem;
  border-bottom: 4px double var(--ink);
  font-family: var(--font-heading);
}

.masthead strong { font-size: 1.25rem; letter-spacing: 0.14em; text-transform: uppercase; }
.masthead span:last-child { text-align: end; }

@media (width < 48rem) {
  .masthead { grid-template-columns: auto auto; font-size: 0.8rem; }
  .masthead strong { grid-area: 1 / 1 / 2 / 3; text-align: center; }
}
