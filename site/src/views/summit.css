.summit {
  display: grid;
  grid-template-columns: minmax(0, 7fr) minmax(0, 5fr);
  align-items: start;
  gap: 1.25rem;
  animation: appear 0.8s ease-out;
}

.arrival {
  grid-column: 1 / -1;
  display: grid;
  grid-template-columns: minmax(0, 1fr) minmax(0, 1fr);
  align-items: center;
  gap: 1.25rem;
}

h2 {
  outline: none;
  font-size: clamp(2.2rem, 4.6vw, 3.3rem);
  line-height: 1.05;
}

h3 {
  margin-bottom: 0.3rem;
  font-size: 1.25rem;
}

dl {
  display: flex;
  gap: 1.75rem;
  margin: 0;
}

dt {
  color: var(--soft-text);
  font-size: 0.85rem;
}

dd {
  margin: 0;
  font: 700 2rem / 1.2 var(--font-heading);
}

:is(.north, .south) > dd { color: var(--team) }

.waiting {
  padding: 0.6rem 0.8rem;
  border: 1px solid var(--lamp);
  border-radius: var(--radius);
  color: var(--lamp);
}

.detail {
  position: sticky;
  top: 1rem;
}

.account {
  min-height: 3lh;
  margin-bottom: 0.4rem;
}

.panorama label {
  display: flex;
  justify-content: center;
  align-items: center;
  gap: 0.75rem;
  color: var(--soft-text);
}

.panorama input { width: 10rem }

line {
  stroke: white;
  stroke-width: 2;
}

.flag { fill: var(--team) }

@keyframes appear {
  from { opacity: 0 }
}

@media (max-width: 52rem) {
  .summit, .arrival { grid-template-columns: minmax(0, 1fr) }

  .panorama {
    order: -1;
    padding-top: 1rem;
  }
}
