.surface { position: relative; cursor: grab; touch-action: pan-y; user-select: none }
.surface:active { cursor: grabbing }

.veil {
  position: absolute;
  inset-block: 20px 0;
  background: color-mix(in srgb, var(--card) 45%, transparent);
  pointer-events: none;
}

.playhead { position: absolute; inset-block: 45px 0; border-left: 1px dashed #ffd23f; pointer-events: none }

/* The line is two pixels wide, in the middle of a wider strip to grab. */
.cursor {
  position: absolute;
  inset-block: 18px 0;
  width: 14px;
  margin-left: -7px;
  background: linear-gradient(var(--foreground) 0 0) center / 2px 100% no-repeat;
  cursor: ew-resize;
  touch-action: none;
}

.cursor.away { visibility: hidden }

.cursor span {
  position: absolute;
  right: 6px;
  padding: 0 6px;
  border-radius: 4px;
  background: var(--foreground);
  color: var(--background);
  font-size: 0.75rem;
  font-weight: 600;
  line-height: 18px;
}

/* The labels are at different heights, so that they can't cover each other. */
.cursor.first span { top: 49px }
.cursor.last span { bottom: 15px }
.cursor.near-left span { right: auto; left: 6px }

@media (pointer: coarse) {
  .cursor { width: 30px; margin-left: -15px }
  .cursor span { margin-inline: 8px }
}

/* On paper the cursors cross no label, and their times are under the tracks, on their outer sides. */
@media print {
  .veil, .playhead { display: none }
  .cursor { inset-block: 72px -18px; width: 2px; margin-left: -1px; background: var(--foreground) }
  .surface .cursor span { inset-block: auto 0; margin: 0; padding: 0 3px; background: none; color: inherit; line-height: 14px }
  .surface .cursor.first span { inset-inline: auto 100% }
  .surface .cursor.last span { inset-inline: 100% auto }
}
