header {
  display: flex;
  align-items: center;
  gap: 0.25rem;
  margin-bottom: 1rem;
}

hgroup {
  flex: 1;
  min-width: 0;
}

hgroup .eyebrow { color: var(--team) }

h1 {
  overflow: hidden;
  font-size: 1.6rem;
  line-height: 1.25;
  text-overflow: ellipsis;
  text-transform: capitalize;
  white-space: nowrap;
}

h2 { outline: none }

@media (max-width: 52rem) {
  header button span { display: none }
  h1 { font-size: 1.25rem }
  hgroup .eyebrow { font-size: 0.7rem; letter-spacing: 0.04em }
}
