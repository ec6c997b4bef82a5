.ledger {
  --selected: var(--accent);
  display: grid;
  grid-template-columns: minmax(0, 1fr);
  gap: 8px;
}

.pin-first { --row-background: var(--card) }
.link { color: var(--foreground); font-weight: 600; white-space: nowrap }
.waiting { color: var(--primary-text); font-weight: 600 }

.ledger :global(td) { height: auto; padding-block: 5px; white-space: nowrap }

/* All nine columns fit the sheet. Of the controls, only a search that was typed is printed. */
@media print {
  .ledger, .ledger :global(.table-layout) { display: block }
  .ledger :global(table) { font-size: 0.75rem }
  .ledger :global(th), .ledger :global(td) { padding-inline: 5px; border-inline: 0; background: none; box-shadow: none }
  .ledger :global(.table-toolbar input) { margin-bottom: 4px }
  .ledger :global(td[data-label="Route"]) { white-space: normal }
  .link { font-size: inherit }

  .ledger :global(:is(.table-toolbar :is(button, :placeholder-shown), .table-icon, .table-page-size, .pagination)) {
    display: none;
  }
}
