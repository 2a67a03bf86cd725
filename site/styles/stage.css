.stage { grid-area: stage; background: none; }
.stage .zoomable-frame { border-radius: 12px 12px 0 0; }

/* The zoom buttons would cover a label, so they go in the bar under the picture. */
.stage .zoomable-buttons { inset: calc(100% + 0.5rem) 0.5rem auto auto; }

.tools {
  grid-area: tools;
  display: flex;
  flex-wrap: wrap;
  align-items: center;
  gap: 0.4rem 1rem;
  min-height: 3rem;
  padding: 0.5rem 8rem 0.5rem 1rem;
  border-top: 1px solid #ffffff1a;
  border-radius: 0 0 12px 12px;
  background: var(--floor);
  color: var(--chalk);
}

.count { min-width: 8.25rem; }

/* On a phone, the picture and its bar run from edge to edge. */
@media (width < 50rem) {
  .stage, .tools { margin-inline: -0.75rem; border-radius: 0; }
  .stage .zoomable-frame { border-radius: 0; }
  .stage .zoomable-buttons { display: none; }
  .tools { padding-right: 1rem; }
}
