.notebook { width: 45rem; }

/* On a narrow screen each row becomes a card. That takes its first cell for a title, but the
   notebook's is just one of three amounts. */
@media (max-width: 48rem) {
  .notebook .figures :global(tbody tr) { grid-template-columns: repeat(3, minmax(0, 1fr)) 1.2fr; row-gap: 0.25rem; }
  .notebook .figures :global(tbody tr > :first-child) { font-weight: 400; }
  .notebook .figures :global(tbody tr > :first-child)::before { content: "Oil"; color: var(--muted-foreground); }
}
