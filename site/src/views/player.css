.player { display: flex; flex-wrap: wrap; align-items: center; gap: 2px 10px }
input { flex: 1 1 120px; min-width: 0; accent-color: var(--foreground) }
.now { display: flex; flex: none; gap: 10px; width: 14.5em; margin: 0; font-size: 0.9rem; white-space: nowrap }
time { color: var(--muted-foreground) }

@media print { button, input { display: none } }
