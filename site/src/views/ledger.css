.ledger {
  --selected: var(--accent);
  display: grid;
  grid-template-columns: minmax(0, 1fr);
  gap: 8px;
}

.pin-first { --row-background: var(--card) }
.link { color: var(--foreground); font-weight: 600; white-space: nowrap }
.waiting { color: var(--primary-text); font-weight: 600 }

.ledger :global(td) { height: auto; padding-block: 5px; white-space: nowrap }
