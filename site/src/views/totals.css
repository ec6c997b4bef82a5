.totals { container-type: inline-size; display: flex; flex-direction: column; gap: 6px }

.figures { display: flex; flex-wrap: wrap; gap: 0 clamp(12px, 4cqw, 28px); margin: 0 }
.figures div { display: flex; flex-direction: column-reverse }
.figures dt { color: var(--muted-foreground); font-size: 0.8rem; font-weight: 400 }
.figures dd { margin: 0; font-size: 1.35rem; font-weight: 650; line-height: 1.15 }

.halves { display: grid; flex: 1; gap: 10px 16px }
@container (width >= 540px) { .halves { grid-template-columns: minmax(0, 3fr) minmax(0, 4fr) } }

.shares { display: grid; gap: 2px; margin: 0; padding: 0; font-size: 0.9rem; list-style: none }

.shares li {
  position: relative;
  display: flex;
  align-items: center;
  justify-content: space-between;
  margin: 0;
  padding: 0 6px;
  white-space: nowrap;
}

.shares span { position: relative }
.shares .nothing { color: var(--muted-foreground) }

.shares .bar {
  position: absolute;
  inset: 0 auto 0 0;
  border-radius: 3px;
  background: color-mix(in srgb, var(--tone) 30%, transparent);
}

.averages { --row-background: var(--card); font-size: 0.9rem }
.averages :global(table) { height: 100%; font-size: inherit }
.averages :global(th), .averages :global(td) { height: auto; padding: 2px 8px; white-space: nowrap }

.footnote { margin: 0; color: var(--muted-foreground); font-size: 0.8rem }
