.ledger {
  --background: var(--card);
  --selected: var(--accent);
  display: grid;
  grid-template-columns: minmax(0, 1fr);
  gap: 8px;
}

.link { color: var(--foreground); font-weight: 600 }
.waiting { color: var(--primary-text); font-weight: 600 }

@media (width >= 700px) { .ledger :global(td) { height: auto; padding-block: 5px } }
