.closeup { display: flex; flex-direction: column; gap: 4px }
.kind { color: var(--foreground) }
