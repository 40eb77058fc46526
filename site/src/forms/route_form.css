.bridge { flex: 1; display: grid; gap: 0.5rem; min-width: 0; padding-block: 0.4rem; }
.heading { display: flex; gap: 0.5rem; }
.heading input { font-weight: 600; }
