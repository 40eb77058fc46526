form { display: flex; flex-flow: row wrap; align-items: center; gap: 0.5rem; }
form input { flex: 1; width: 13rem; min-width: 8rem; }
.title { display: grid; overflow-wrap: anywhere; }
.title, .axles { white-space: normal; }
.actions { display: flex; justify-content: end; gap: 0.3rem; }
.unchecked { display: flex; align-items: center; gap: 0.4rem; overflow-wrap: anywhere; }

/* A name that's cut short could be another route's. */
#saved :global(th), #saved :global(th *) { white-space: normal; overflow-wrap: anywhere; }
#saved :global(th) { padding-block: 0.3rem; }

/* Below, columns are picked by their places in `columns`, in saved_setups.stet. */

/* The routes scroll between each setup's name, which the table pins, and its buttons. The second
   shadow covers the box's padding, where they would show again. */
@media screen and (min-width: 48rem) {
  #saved :global(tr > :nth-child(3)) { padding-inline-start: 1.5rem; }

  /* A scroll bar that hid itself would leave no sign that there are more routes. */
  #saved .pin-first { scrollbar-color: auto; scrollbar-width: auto; }
  #saved .pin-first::-webkit-scrollbar { height: 0.55rem; }
  #saved .pin-first::-webkit-scrollbar-thumb { border-radius: 1rem; background: var(--muted-foreground); }

  #saved :global(tr > :last-child:not(:only-child)) {
    position: sticky;
    right: 0;
    background: var(--card);
    box-shadow: inset 1px 0 var(--border), 1rem 0 var(--card);
  }
}

@media print {
  /* Paper has the name and the count, which are first, and the loads, which are last but one. */
  #saved :global(tr > :nth-child(n + 3):not(:nth-last-child(2))) { display: none; }
  #saved :global(tr > :nth-last-child(2)) { padding-inline-start: 2.5rem; }

  .title { min-width: 9rem; }
  .opens, .axles { white-space: nowrap; }
  .opened, .unweighed { break-inside: avoid; }
  .whose { display: block; margin-top: 0.3rem; font-weight: 600; }

  /* A long row starts a new sheet, so its panel's heading would otherwise have a sheet to itself. */
  #saved:has(.whose) { break-inside: auto; }
}
