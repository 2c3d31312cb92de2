.results { display: grid; gap: 0.75rem; margin-bottom: 1rem; padding-bottom: 1rem; border-bottom: 1px solid var(--border); }
.results > * { min-width: 0; margin-block: 0; }
header { display: flex; gap: 0.5rem; justify-content: space-between; align-items: center; }
h2 { margin: 0; font-size: 1.05rem; color: var(--comparing); }
header button { flex: none; }
.figures :global(td) { white-space: normal; }
.figures :global(td:last-child) { font-weight: 700; }
p { font-size: 0.8rem; }

.time-line { display: grid; grid-template-columns: auto 1fr; gap: 2px 1rem; align-items: center; padding-right: 0.9rem; font-size: 0.8rem; }

/* The upright lines are at the axis's four ticks. */
.track {
  position: relative;
  height: 2.1rem;
  border-right: 1px solid var(--input);
  background: linear-gradient(90deg, var(--input) 1px, #0000 0) 0 0 / calc(100% / 3) 100%, #ffffff0a;
}

.dot { position: absolute; width: 0.5rem; height: 0.5rem; translate: -50% -50%; border-radius: 50%; background: var(--oil); box-shadow: 0 0 0 1px #1f130d; }
.over { border: 2px solid var(--oil); background: #1f130d; }

.axis { grid-column: -2; display: flex; justify-content: space-between; color: var(--muted-foreground); }
.tick { display: flex; justify-content: center; width: 0; }

/* On a narrow screen each row becomes a card, with its recipe for a title. */
@media (max-width: 48rem) {
  .figures :global(tbody tr > :first-child) { grid-column: 1 / -1; }
}

@media (max-width: 30rem) {
  .time-line { grid-template-columns: 1fr; padding-inline: 0.9rem; }
}
