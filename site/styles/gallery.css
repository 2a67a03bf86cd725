.gallery {
  display: grid;
  grid-template-columns: minmax(0, 1fr);
  gap: 0.6rem;
  margin-top: 0.75rem;
  outline: none;
}

.gallery h2 { font: 700 1.5rem var(--font-heading); }

.vacant {
  max-width: none;
  padding: 3rem 1rem;
  border-radius: 12px;
  background: var(--dim-wall);
  color: var(--chalk);
  text-align: center;
}

.gallery ul {
  --sign-height: 8.5rem;
  display: flex;
  align-items: end;
  gap: 2.5rem;
  margin: 0;
  padding: 2.5rem 2rem 0;
  overflow-x: auto;
  border-radius: 12px;
  background:
    linear-gradient(var(--wood) 8px, var(--floor) 0) bottom / 100% var(--sign-height) no-repeat local,
    linear-gradient(var(--dim-wall), var(--lit-wall));
}

.gallery li { display: grid; flex: none; justify-items: center; margin: 0; }
.gallery li > svg { max-width: none; overflow: visible; --line: 0.4; }

.away button { max-width: 100%; height: auto; white-space: normal; overflow-wrap: anywhere; }

.sign {
  display: grid;
  justify-items: center;
  align-content: center;
  padding-top: 8px;
  height: var(--sign-height);
  color: var(--chalk);
}

.sign h3 { color: var(--brass); font: italic 700 1.15rem var(--font-heading); }
