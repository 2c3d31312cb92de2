.jar {
  display: grid;
  gap: 0.4rem;
  justify-self: center;
  width: min(100% - 1.25rem, 19rem);
  font-variant-numeric: tabular-nums;
}

h2, .measures {
  display: flex;
  justify-content: space-between;
  align-items: baseline;
  margin: 0;
  white-space: nowrap;
}

h2 { position: relative; height: 2rem; align-items: center; font-size: 1.05rem; font-weight: 400; color: var(--oil); }
.separated h2 { color: var(--pooled); }
.clock { font: 300 1.75rem/1.1 var(--font-sans); font-variant-numeric: tabular-nums; }
.clock.unset, .measures { font-size: 0.75rem; color: var(--muted-foreground); }

/* A narrow card has no room beside its clock, so these sit above it, where they move nothing. */
.custom, .taking-part {
  position: absolute;
  inset: auto 0 100% auto;
  padding: 0 0.5em;
  border-radius: 1rem;
  font: 600 0.875rem/1.3 var(--font-sans);
  color: #1f130d;
  background: var(--mustard);
}

.taking-part { inset: auto auto 100% 0; background: var(--comparing); }

.sizes { position: relative; display: flex; height: 0.7rem; border-radius: 1rem; background: #4d1020; }
.droplet { flex: none; border-radius: 1rem; background: var(--oil); box-shadow: inset -1px 0 #4d1020; }
.pool { background: var(--pooled); }
.rest { flex: 1; border-radius: 0 1rem 1rem 0; background: radial-gradient(var(--oil) 55%, #8f5406 70%) 0 0 / 3.7px 3.7px; }
.rest:first-child { border-radius: 1rem; }
.mark { position: absolute; inset-block: -3px; width: 2px; background: var(--foreground); }

.actions { display: grid; grid-auto-flow: column; grid-auto-columns: 1fr; gap: 0.25rem; }
.actions button { gap: 0.3em; min-width: 0; padding-inline: 0.2rem; white-space: nowrap; }

.recipe { gap: 0.4rem; }

/* A narrow card has no room for an amount between its buttons, so it sits above them. */
.ingredient { display: grid; grid-template-columns: repeat(2, minmax(0, 1fr)); gap: 0.1rem 2px; min-width: 0; }
.ingredient button { padding-inline: 0; color: inherit; }
.held { grid-column: 1 / -1; justify-self: center; font-size: 0.8rem; line-height: 1.2; white-space: nowrap; }
.spoons { font-size: 1.1em; }
