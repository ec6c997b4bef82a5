.stops { display: grid; grid-template-columns: minmax(0, 1fr); gap: 8px }

.stop-rows { --row-background: var(--card) }
@media screen { .stop-rows { max-height: min(22rem, 60dvh) } }

.stops :global(td) { height: auto; padding-block: 3px; white-space: nowrap }
.link { color: var(--foreground); font-weight: 600 }

/* This lies above the link, which covers the whole row. */
select { position: relative; z-index: 1; width: auto; height: 30px; min-height: 0; padding-block: 0 }
