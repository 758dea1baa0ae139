.hint {
  display: flex;
  align-items: center;
  gap: 0.75rem;
  min-height: 3.1rem;
  margin-top: 0.6rem;
  padding: 0.45rem 0.45rem 0.45rem 0.8rem;
  border: 1px solid var(--line);
  border-radius: var(--radius);
}

.open {
  border-color: var(--lamp);
  background: color-mix(in srgb, var(--lamp) 9%, transparent);
}

.words { flex: 1 }

button { flex: none }

ol {
  margin: 0.3rem 0 0;
  padding-left: 1.3rem;
}

li { margin: 0.15rem 0 }
