/* A name that's cut short could be another's. */
#bridges :global(.wrap) { white-space: normal; overflow-wrap: anywhere; }

/* A limit that ran on from "at worst" would read as a load. */
.below { display: block; }

/* The names wrap to fit the sheet, and each figure has a line of its own. */
@media print {
  #bridges :global(.wrap) { min-width: 6rem; }
  .standing > * { display: block; overflow-wrap: normal; }
}
