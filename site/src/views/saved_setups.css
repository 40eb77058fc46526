form { display: flex; flex-flow: row wrap; align-items: center; gap: 0.5rem; }
form input { flex: 1; width: 13rem; min-width: 8rem; }
.title { display: grid; overflow-wrap: anywhere; }
.title, .axles { white-space: normal; }
.actions { display: flex; justify-content: end; gap: 0.3rem; }
.unchecked { display: flex; align-items: center; gap: 0.4rem; overflow-wrap: anywhere; }

@media print {
  .title { min-width: 9rem; }
  .opens, .axles { white-space: nowrap; }
  .opened, .unweighed { break-inside: avoid; }
  .whose { display: block; margin-top: 0.3rem; font-weight: 600; }
}
