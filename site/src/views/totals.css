.totals { container-type: inline-size; display: flex; flex-direction: column; gap: 6px }

.headlines, dl { display: flex; flex-wrap: wrap; gap: 14px clamp(12px, 4cqw, 28px); margin: 0 }
.headlines { margin-bottom: 6px }
dl div { display: flex; flex-direction: column-reverse }
dt { color: var(--muted-foreground); font-size: 0.8rem; font-weight: 400 }
dd { margin: 0; font-size: 1.35rem; font-weight: 650; line-height: 1.15 }

.halves { display: grid; flex: 1; gap: 10px 16px }
@container (width >= 540px) { .halves { grid-template-columns: minmax(0, 3fr) minmax(0, 4fr) } }

.shares { display: grid; gap: 2px; margin: 0; padding: 0; font-size: 0.9rem; list-style: none }

.shares li {
  display: grid;
  grid-template-columns: 1fr auto;
  align-content: center;
  margin: 0;
  white-space: nowrap;
}

.shares .nothing { color: var(--muted-foreground) }

/* A bar has a line to itself, under its activity's name and time. */
.shares .bar { grid-area: 2 / 1 / auto / -1; height: 3px; border-radius: 2px; background: var(--tone) }

.averages { --row-background: var(--card); font-size: 0.9rem }
.averages :global(table) { height: 100%; font-size: inherit }
.averages :global(th), .averages :global(td) { height: auto; padding: 2px 8px; white-space: nowrap }

.footnote { margin: 0; color: var(--muted-foreground); font-size: 0.8rem }
