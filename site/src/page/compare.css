.compare { width: 48rem; }

form { display: grid; gap: 0.75rem; max-width: none; }
form > * { margin: 0; }

.choices { display: grid; grid-template-columns: repeat(4, minmax(0, 1fr)); gap: 0.5rem; }
.choice { display: grid; gap: 0.3rem; padding: 0.5rem; border: 1px solid var(--border); border-radius: var(--radius); }
.choice label { margin: 0; white-space: nowrap; }
.left-out { border-style: dashed; }

.amount { display: flex; justify-content: space-between; align-items: center; white-space: nowrap; }
.left-out .amount { color: var(--muted-foreground); }

.segmented { justify-self: start; }
footer p { flex: 1; align-self: center; margin: 0; }

@media (max-width: 46rem) {
  .choices { grid-template-columns: repeat(2, minmax(0, 1fr)); }

  /* There's always room for a reason, so that no button moves under a finger. */
  footer p { flex: 100%; min-height: 2lh; }
}

/* A touch screen's buttons are larger, and leave no room for an amount beside its name. */
@media (pointer: coarse), (max-width: 24rem) {
  .choice { grid-template-columns: minmax(0, 1fr); padding-inline: 0.3rem; font-size: 0.875rem; }
  .amount span { display: grid; justify-items: center; font-size: 0.75rem; line-height: 1.1; }
  .amount b { font-size: 1.1rem; }
}
