.plaque {
  grid-area: plaque;
  display: grid;
  grid-template-columns: repeat(auto-fit, minmax(min(16.5rem, 100%), 1fr));
  gap: 1rem 2rem;
  margin-top: 0.75rem;
  padding: 1rem 1.4rem;
  border: 4px double var(--plaque-edge);
  border-radius: 12px;
  background: var(--plaque);
}

.plaque > div { display: grid; gap: 0.3rem; align-content: space-between; }
.plaque h2 { font: italic 700 1.5rem/1.15 var(--font-heading); overflow-wrap: anywhere; }
.plaque h3 { font: 700 1.25rem var(--font-heading); color: var(--primary-text); }
.plaque dl { display: flex; flex-wrap: wrap; justify-content: space-between; gap: 0.25rem 0.75rem; }
.plaque dl > div { display: block; }
.plaque dd { margin: 0; font: 700 1.35rem var(--font-heading); }
.plaque dt, .meaning, .comparison, .least-share { color: var(--muted-foreground); }

.load { display: grid; grid-template-columns: 13rem 1fr; align-items: center; }
.bar { height: 0.6rem; overflow: hidden; border-radius: 1rem; background: var(--border); }
.bar > span { display: block; height: 100%; background: var(--primary-text); }

.stance { outline: none; }
.help [role="status"] { display: grid; gap: 0.4rem; margin-block: 0.4rem; }
.help button { height: auto; min-height: 2.5rem; white-space: normal; }
.offer { justify-content: start; text-align: start; }

/* The offers make their column tall, which would scatter the lines of the other one. */
.plaque:has(.help) > :first-child { gap: 0.75rem; align-content: start; }
