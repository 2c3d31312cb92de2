.named-recipe {
  display: inline-block;
  margin-block: 0.1em;
  padding: 0 0.5em;
  border-radius: 0.4em;
  font: 600 0.875rem/1.5 var(--font-sans);
  white-space: nowrap;
  color: #1f130d;
  background: var(--comparing);
}
