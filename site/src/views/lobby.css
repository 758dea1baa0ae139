.lobby {
  display: grid;
  grid-template-columns: minmax(0, 2fr) minmax(0, 3.4fr);
  gap: 1.25rem;
  max-width: 70rem;
  margin: 0 auto;
  padding: 1rem 1.5rem 2rem;
}

header {
  grid-column: 1 / -1;
  display: grid;
  grid-template-columns: minmax(0, 4fr) minmax(0, 5fr);
  align-items: center;
  gap: 1rem;
}

h1 {
  margin: 0.4rem 0 1rem;
  font-size: clamp(2.8rem, 7vw, 4.6rem);
  line-height: 1;
}

h1 span {
  display: block;
  font-size: 0.62em;
  font-style: italic;
  font-weight: 400;
  line-height: 1.2;
}

.pitch > p:last-child {
  font-size: 1.1rem;
  color: var(--soft-text);
}

section {
  display: grid;
  align-content: start;
  gap: 0.9rem;
}

.faces { grid-template-rows: auto auto 1fr }

h2 {
  display: flex;
  align-items: center;
  gap: 0.6rem;
}

.step {
  display: grid;
  place-items: center;
  width: 1.7rem;
  height: 1.7rem;
  border: 1px solid var(--line);
  border-radius: 50%;
  font: 600 0.9rem var(--font-sans);
}

input:not([type]) {
  height: 2.9rem;
  font: 1.25rem var(--font-heading);
}

.kinds {
  display: grid;
  grid-template-columns: repeat(auto-fit, minmax(max(9.5rem, 40%), 1fr));
  gap: 0.5rem;
}

.teams {
  display: grid;
  grid-template-columns: 1fr 1fr;
  gap: 0.9rem;
}

.team-card {
  display: grid;
  grid-template-rows: auto 1fr auto;
  gap: 0.6rem;
  padding: 1rem;
  border: 1px solid color-mix(in srgb, var(--team) 40%, transparent);
  border-radius: var(--radius);
  background: color-mix(in srgb, var(--team) 9%, transparent);
}

h3 {
  color: var(--team);
  font-size: 1.2rem;
}

.rules {
  grid-column: 1 / -1;
  padding: 0.5rem 1.2rem 0;
}

@media (max-width: 52rem) {
  .lobby, header {
    grid-template-columns: minmax(0, 1fr);
  }

  .lobby {
    padding: 1.5rem 1rem;
  }
}

@media (max-width: 34rem) {
  .teams {
    grid-template-columns: 1fr;
  }
}
