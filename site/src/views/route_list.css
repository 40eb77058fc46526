ul { display: grid; gap: 0.4rem; margin: 0; padding: 0; list-style: none; outline: none; }

.route { display: flex; align-items: center; border: 1px solid var(--border); border-radius: 0.55rem; }
.route:hover { border-color: var(--primary-text); }
.route.picked { border-color: var(--primary-text); box-shadow: 0 0 0 1px var(--primary-text); }

.pick {
  flex: 1;
  display: grid;
  grid-template-columns: minmax(0, 1fr) auto;
  gap: 0.1rem 0.5rem;
  padding: 0.55rem 0.7rem;
  text-align: start;
  white-space: normal;
  overflow-wrap: anywhere;
}

.pick small { grid-column: 1 / -1; color: var(--muted-foreground); }
.verdict { display: inline-flex; align-items: center; gap: 0.3rem; font-weight: 600; vertical-align: middle; white-space: normal; }
.tools { display: grid; padding-inline-end: 0.2rem; }
