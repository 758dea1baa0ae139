.radio {
  display: grid;
  gap: 0.8rem;
}

h2 {
  display: flex;
  align-items: center;
  gap: 0.5rem;
}

.side, form {
  display: grid;
  grid-template-columns: minmax(0, 1fr);
  gap: 0.35rem;
}

.eyebrow {
  color: var(--team);
  font-size: 0.72rem;
  line-height: 1.5;
}

.entry :is(button, input), .side > button { height: 2.5rem }

.unsent, .spare {
  display: flex;
  flex-wrap: wrap;
  align-items: center;
  gap: 0.35rem;
  min-height: 2rem;
  outline: none;
}

.unsent button { padding-inline: 0.6rem }

.spare, .spare p { width: 100% }
.spare:not(:first-child) { margin-top: 0.25rem }

.spare button {
  border-color: var(--line);
  background: color-mix(in srgb, var(--team) 10%, transparent);
  color: var(--soft-text);
}

.spare button:hover { background: color-mix(in srgb, var(--team) 22%, transparent) }

.entry {
  display: flex;
  gap: 0.4rem;
}

/* A phone zooms in on a field whose text is any smaller. */
.entry input {
  flex: 1;
  min-width: 0;
  font-size: 1rem;
}

.problem { color: #ffb3b8 }

.transcript {
  display: flex;
  flex-direction: column;
  gap: 0.5rem;
  max-height: 15rem;
  padding-top: 0.8rem;
  overflow-y: auto;
  border-top: 1px solid var(--line);
}

.turn {
  position: relative;
  align-self: end;
  max-width: 88%;
  padding: 0.4rem 0.8rem 0.5rem;
  border-radius: 12px 12px 3px 12px;
  background: color-mix(in srgb, var(--team) 15%, transparent);
  animation: arrive 0.3s ease-out;
}

.turn.own {
  align-self: start;
  padding-right: 2.6rem;
  border-radius: 12px 12px 12px 3px;
}

.turn button {
  position: absolute;
  top: 0.25rem;
  right: 0.25rem;
}

ul {
  display: flex;
  flex-wrap: wrap;
  gap: 0 1.3rem;
  margin: 0;
  padding: 0;
  list-style: none;
  font: 1.15rem / 1.4 var(--font-heading);
}

li { margin: 0 }

@keyframes arrive {
  from { opacity: 0; translate: 0 -0.4rem }
}
