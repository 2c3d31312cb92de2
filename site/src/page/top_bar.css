/* style.css works out --wall, the room above the dressings. Presses pass through to the picture,
   except on a button. */
header {
  align-self: start;
  z-index: 1;
  display: flex;
  flex-wrap: wrap;
  gap: 0.5rem 1rem;
  align-items: center;
  justify-content: space-between;
  padding: 0.75rem 1.25rem 2rem;
  background: linear-gradient(#061514 calc(100% - var(--wall)), #061514b0 calc(100% - 2.5rem), #06151400);
  pointer-events: none;
}

button { pointer-events: auto; }
h1 { margin: 0; font-size: 1.5rem; font-weight: 400; color: #fdf3d0; }
hgroup p { margin: 0; color: #cfdcd3; }
hgroup { flex: 1 1 16rem; }

/* This is below the buttons, so that they stay where they are when it comes. */
.own-line { flex: 100%; }

.standing {
  width: fit-content;
  margin-inline: auto;
  display: flex;
  gap: 0.75rem;
  align-items: center;
  padding: 0.25rem 0.75rem;
  border: 1px solid var(--comparing);
  border-radius: var(--radius);
  font-weight: 600;
  color: var(--comparing);
  background: #061514;
}

.standing button { flex: none; }

@media (max-width: 30rem) {
  header { padding-inline: 0.75rem; }
  .row { flex: 100%; flex-wrap: nowrap; gap: 0.125rem; }
  .row button { flex: auto; flex-direction: column; gap: 0.125rem; height: auto; padding: 0.3rem 0.25rem; font-size: 0.8rem; }
}
