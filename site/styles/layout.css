:root {
  --font-heading: "Iowan Old Style", "Palatino Linotype", Palatino, Georgia, serif;
  --paper: #f5eedf;
  --plaque: #fffaee;
  --plaque-edge: #b99a55;
}

@media screen and (prefers-color-scheme: dark) {
  :root { --paper: #171513; --plaque: #231f19; --plaque-edge: #7a6533; }
}

html, body { background: var(--paper); }

.museum {
  display: grid;
  grid-template-columns: minmax(0, 1fr);
  gap: 1rem;
  max-width: 96rem;
  margin: auto;
  padding: 1rem 1.5rem 3rem;
}

.museum > header {
  display: flex;
  flex-wrap: wrap;
  align-items: center;
  justify-content: space-between;
  gap: 0.5rem 1rem;
}

.museum > header hgroup { display: flex; flex-flow: row wrap; align-items: baseline; gap: 0 1rem; }
h1 { font-size: 1.75rem; }

.workshop {
  display: grid;
  grid-template:
    "stage controls" auto
    "tools controls" auto
    "plaque controls" auto
    "see-saw controls" 1fr / minmax(0, 1fr) 21rem;
  column-gap: 1.25rem;
  align-items: start;
}

.controls { grid-area: controls; }

/* A beast's name may be one long word. */
.toast > span { overflow-wrap: anywhere; }

/* Beside the picture, the controls follow the page down to the see-saw. If the screen is too short
   for them, they scroll inside their panel, which stops short of the warning about full storage. */
@media (width >= 50rem) {
  .controls {
    position: sticky;
    top: 0.5rem;
    display: flex;
    flex-direction: column;
    max-height: calc(100dvh - 5rem);
  }

  .cabinet { overflow-y: auto; scroll-padding-block: 0.5rem; }

  /* A notice stays for as long as the pointer rests on it, so these go over the title, away from the
     panel, the hall's buttons and the header's. */
  .toasts { --toasts-inset: 0.5rem auto auto max(1rem, 50vw - 47rem); }
  .museum > header .row { margin-left: auto; }
}

/* On a phone, the picture stays in sight while the sliders scroll under it. */
@media (width < 50rem) {
  .museum { padding-inline: 0.75rem; }
  .workshop { display: flex; flex-direction: column; align-items: stretch; }
  .controls { margin-block: 0.75rem; }
}

/* So does the verdict, even on a phone that's held sideways. */
@media (width < 50rem) or (height < 32rem) {
  .controls .verdict { display: block; position: sticky; top: 0; z-index: 1; }
  html { scroll-padding-top: 2.5rem; }
}

/* The picture is 55% as high as it's wide. */
@media screen and (width < 50rem) and (orientation: portrait) {
  .stage { position: sticky; top: 0; z-index: 2; }
  .controls .verdict { top: 55vw; }
  html { scroll-padding-top: calc(58vw + 2rem); }
}
