/* A short row is easier to copy from. */
.entries { max-width: 34rem; }

/* Four columns have to fit a phone. A figure that's still too long wraps, and so is never hidden. */
.entries :global(tr > :not(:first-child)) { padding-inline-start: 0; }
.entries :global(td:nth-child(n + 3)) { white-space: normal; overflow-wrap: anywhere; }

/* The longest list then takes two sheets. */
@media print {
  .entries :global(:is(tr, td)) { height: auto; padding-block: 0.1rem; }
}
