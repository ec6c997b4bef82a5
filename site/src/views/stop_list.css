.stops { display: grid; grid-template-columns: minmax(0, 1fr); gap: 8px }

.stop-rows { --row-background: var(--card) }
@media screen { .stop-rows { max-height: min(22rem, 60dvh) } }

.stops :global(td) { height: auto; padding-block: 3px; white-space: nowrap }
.link { color: var(--foreground); font-size: inherit; font-weight: 600 }

/* This lies above the link, which covers the whole row. */
select { position: relative; z-index: 1; width: auto; height: 30px; min-height: 0; padding-block: 0 }

/* On a phone a row has two lines, so that its reason stays in view beside when it began. */
@media (width < 540px) {
  .stops :global(tr) {
    display: grid;
    grid-template-columns: 4rem 1fr auto;
    align-items: center;
    padding-block: 2px;
    border-bottom: 1px solid var(--border);
    font-size: 0.875rem;
  }

  .stops :global(th), .stops :global(td) { height: auto; padding: 2px; border: 0; box-shadow: none; text-align: start }
  .stops :global(tr > :nth-child(3)) { grid-area: 2 / 1 / auto / 3; color: var(--muted-foreground) }
  .stops :global(tr > :nth-child(4)) { grid-area: 1 / 3 / 3 }
  select { height: 40px }
}

@media print {
  .stops { display: block }
  .stops :global(td) { background: none; box-shadow: none }
  select { height: auto; padding: 0; border: 0; background: none; box-shadow: none; appearance: none }
}
