.overview {
  display: grid;
  grid-template-columns: 60px minmax(0, 1fr);
  align-items: center;
  margin-top: 10px;
}

b { padding-right: 8px; font-size: 0.8rem; font-weight: 500; line-height: 1; text-align: right }

/* The slider's thumbs point at the cursors with their inner edges, so this is narrower by a thumb on each side. */
.columns-of-shift { position: relative; margin-inline: 16px; cursor: pointer; touch-action: pan-y; user-select: none }
svg { display: block; width: 100%; height: 40px }
path { fill: var(--tone) }

.frame {
  position: absolute;
  inset-block: 14px -2px;
  min-width: 5px;
  border: 2px solid var(--foreground);
  border-radius: 4px;
  box-shadow: 0 0 0 1px var(--card), inset 0 0 0 1px var(--card);
}

.hours { position: relative; height: 16px; color: var(--muted-foreground); font-size: 0.75rem; line-height: 14px }
.hours > * { position: absolute; padding-left: 4px; border-left: 1px solid; white-space: nowrap }

.overtime {
  right: 0;
  background: color-mix(in srgb, var(--destructive) 22%, var(--card));
  color: var(--destructive);
  font-style: normal;
  font-weight: 600;
}

@media (width < 700px) { .hours > span:nth-of-type(even) { display: none } }
@media (width < 360px) { .hours > span:last-of-type { display: none } }

.cursor-slider {
  --primary: var(--foreground);
  --ring: var(--foreground);
  width: auto;
  margin: 2px 0 -6px;
  accent-color: var(--foreground);
}
b:last-of-type { margin-block: 4px -4px }

/* Paper is narrow, so Due gets a line of its own, under the columns. */
@media print {
  .columns-of-shift { margin-bottom: 14px }
  .overtime { top: 59px; background: none; color: var(--foreground) }
}
