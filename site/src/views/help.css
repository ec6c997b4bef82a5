.help { width: min(52rem, 100vw - 24px); max-width: none }
header { display: flex; align-items: center; justify-content: space-between }
h2 { margin: 0 }
h3 { margin: 14px 0 2px; color: var(--primary-text); font-size: 1rem }
p { margin: 0 0 10px }
.halves { display: grid; gap: 0 32px; margin: 0 }
@media (width >= 700px) { .halves { grid-template-columns: 3fr 2fr } }

.reasons { --row-background: var(--popover) }
.reasons :global(th), .reasons :global(td) { height: auto; padding: 3px 4px; font-size: 0.85rem }
