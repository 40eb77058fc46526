.unreadable { display: flex; flex-wrap: wrap; align-items: center; gap: 0.3rem; }
.unreadable button { margin-inline-start: auto; }
