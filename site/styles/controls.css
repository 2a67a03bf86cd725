.controls {
  border: 1px solid var(--border);
  border-radius: 12px;
  background: var(--card);
}

.cabinet { padding: 0.5rem 1.1rem 1.1rem; }

.verdict {
  display: none;
  margin: 0;
  border-bottom: 1px solid var(--plaque-edge);
  border-radius: 11px 11px 0 0;
  background: var(--plaque);
  color: var(--primary-text);
  font: 700 1.1rem/2rem var(--font-heading);
  text-align: center;
}

.controls [role="tab"] { flex: 1; justify-content: center; }
.controls [role="tabpanel"] { display: grid; gap: 1.1rem; padding-top: 1rem; }
.controls fieldset { display: grid; gap: 0.6rem; margin: 0; padding: 0; border: 0; }
.controls legend { margin-bottom: 0.4rem; font: 700 1.15rem var(--font-heading); }

.slider {
  display: flex;
  flex-flow: row wrap;
  justify-content: space-between;
  gap: 0.1rem;
  font-weight: 400;
}

.slider b { color: var(--primary-text); font-variant-numeric: tabular-nums; }
.slider input { width: 100%; height: 1.9rem; cursor: grab; }

.choices { display: grid; grid-template-columns: repeat(4, minmax(0, 1fr)); gap: 0.4rem; }
.choices.skulls { grid-template-columns: repeat(3, minmax(0, 1fr)); }

.choice {
  display: grid;
  grid-template-columns: minmax(0, 1fr);
  gap: 0.15rem;
  height: auto;
  padding: 0.3rem 0.1rem;
  border: 2px solid transparent;
  background: var(--dim-wall);
  color: var(--chalk);
  font-size: 0.75rem;
}

.choice svg { width: 100%; height: auto; }
.choice .nothing { fill: none; stroke: var(--far-bone); stroke-width: 4; stroke-dasharray: 9 7.3; }
.choice:hover, .choice[aria-pressed="true"] { background: var(--lit-wall); }
.choice[aria-pressed="true"] { border-color: var(--brass); color: var(--brass); }

.choices.ideas { grid-template-columns: repeat(2, minmax(0, 1fr)); }
.ideas .choice { padding: 0.6rem 0.4rem 0.4rem; font-size: 0.85rem; }
.choice .portrait { height: 4.4rem; overflow: visible; --line: 0.25; }

.name-form {
  display: flex;
  flex-flow: row wrap;
  align-items: end;
  gap: 0.5rem;
  margin-top: 1rem;
  padding-top: 1rem;
  border-top: 1px solid var(--border);
  outline: none;
}

.name-form label { flex: 1; min-width: 0; }
.name-form button { flex: none; align-self: end; }

.name-form .save {
  width: 100%;
  max-width: 100%;
  height: auto;
  white-space: normal;
  overflow-wrap: anywhere;
}
