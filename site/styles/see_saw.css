.see-saw {
  grid-area: see-saw;
  display: grid;
  grid-template-columns: repeat(auto-fit, minmax(min(16.5rem, 100%), 1fr));
  align-items: center;
  gap: 1rem 2rem;
  margin-top: 0.75rem;
  padding: 1rem 1.4rem;
  border: 1px solid var(--plaque-edge);
  border-radius: 12px;
  background: var(--plaque);
  break-inside: avoid;
}

.see-saw figure { margin: 0; }

.see-saw figcaption {
  color: var(--primary-text);
  font: 700 1.25rem var(--font-heading);
  text-align: center;
}

.see-saw svg { display: block; width: 100%; max-width: 30rem; margin: auto; }
.see-saw text { fill: var(--muted-foreground); font-size: 14px; text-anchor: middle; }
.see-saw .crate text { fill: #241503; }
.crate rect { fill: var(--side); }
.pivot { fill: var(--primary-text); }
.plank { fill: #94693f; }
.peg, .ground { stroke: var(--muted-foreground); stroke-width: 2; }

.see-saw ul { display: grid; gap: 0.4rem; margin: 0 0 0.6rem; padding: 0; list-style: none; }
.see-saw li { margin: 0; font-variant-numeric: tabular-nums; }

.side-ahead { --side: #e9a23b; }
.side-behind { --side: #6fb1d6; }
.side-over { --side: #b9b0a0; }

/* It's a border, since a printer leaves out backgrounds. */
.pull { display: block; border-top: 0.55rem solid var(--side); }
