@media print {
  .particulars { display: grid; grid-template-columns: repeat(3, 1fr); gap: 0.5rem 1rem; margin: 0; padding: 0.8rem 1.25rem; }

  /* The setup has a row to itself. */
  .particulars > :nth-child(3) { grid-column: 1; }
  dt { color: var(--muted-foreground); }
  dd { margin: 0; font-weight: 600; }
}
