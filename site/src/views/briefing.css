.briefing {
  display: grid;
  grid-template-columns: minmax(0, 1fr) minmax(0, 1fr);
  gap: 0.5rem;
}

.stack { --gap: 0.5rem }

strong {
  color: var(--team);
  font-weight: 600;
}

/* There's room for two lines, so that what's below stays still as the selection moves. */
.here {
  min-height: 2lh;
  color: var(--soft-text);
  font-style: italic;
}

figure {
  align-self: center;
  margin: 0;
}

/* The low ground is dark and the snow is white, so the sky is pale only toward the horizon. */
.sky {
  margin-bottom: 0.25rem;
  border-radius: var(--radius);
  background: linear-gradient(#3d5f96, #9dbde0 40%, var(--paper) 75%);
}

figcaption {
  color: var(--soft-text);
  font-size: 0.8rem;
  text-align: center;
}

@media (max-width: 34rem) {
  .briefing { grid-template-columns: minmax(0, 3fr) minmax(0, 2fr) }
}
