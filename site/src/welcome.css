.welcome {
  position: absolute;
  top: 7%;
  left: 50%;
  translate: -50%;
  display: grid;
  grid-template-columns: minmax(0, 1fr);
  grid-auto-rows: max-content;
  justify-items: center;
  gap: 0.7rem;
  width: min(29rem, 100% - 2.25rem);
  max-height: 88%;
  overflow: auto;
  padding: clamp(1rem, 3vw, 1.5rem);
  text-align: center;
}

h2 { margin: 0; font-size: clamp(1.35rem, 5vw, 1.8rem); }
p { margin: 0; }
.segmented { flex-wrap: wrap; justify-content: center; max-width: 100%; }
.outlook { margin-top: -0.3rem; font-style: italic; }
.row { --gap: 0.5rem; justify-content: center; }
.row button { min-height: 2.75rem; }
.primary { padding-inline: 2rem; font-size: 1.05rem; }
.offer { flex: 1 0 100%; flex-direction: column; gap: 0; height: auto; padding-block: 0.3rem; }
.offer small { font-weight: 400; }

/* On a phone the card would hide the whole sky, so it sits over the street. */
@media (width < 40rem) {
  .welcome { top: auto; bottom: 1.1rem; }
}

@media (width < 23rem) {
  .welcome { gap: 0.5rem; font-size: 0.9rem; }
  .segmented button { padding-inline: 0.4rem; }
  .row button { padding-inline: 0.6rem; }
}

/* Someone with a day to pick up has read the introduction, and a short screen needs the room. */
@media (height < 42rem) {
  .welcome:has(.offer) .introduction { display: none; }
}

@media (height < 32rem) {
  .offer { flex: none; }
  .welcome { width: min(44rem, 100% - 2.25rem); gap: 0.35rem; padding-block: 0.5rem; }
  h2 { font-size: 1.2rem; }
}
