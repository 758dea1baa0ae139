.game {
  max-width: 70rem;
  margin: 0 auto;
  padding: 0.9rem 1.5rem 2rem;
  outline: none;
}

/* The map shrinks in a short window, so that the keypad stays in sight. */
main {
  display: grid;
  grid-template-columns: clamp(22rem, 100dvh - 17.5rem, min(36rem, 52%)) minmax(0, 1fr);
  align-items: start;
  gap: 2rem;
}

.desk, aside {
  display: grid;
  grid-template-columns: minmax(0, 1fr);
  gap: 0.9rem;
}

.notice {
  display: flex;
  justify-content: space-between;
  align-items: center;
  gap: 1rem;
  padding: 0.6rem 0.8rem 0.6rem 1.2rem;
  border: 1px solid var(--lamp);
  border-radius: 16px;
  color: var(--lamp);
}

@media (max-width: 52rem) {
  .game {
    max-width: 36rem;
    padding: 0.6rem 0.75rem 2rem;
  }

  main {
    grid-template-columns: minmax(0, 1fr);
    gap: 1rem;
  }
}
