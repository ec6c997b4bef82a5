.closeup { display: flex; flex-direction: column; gap: 4px }

/* Scrolling here from the list brings the strip into view too, if the window has room. */
.closeup { scroll-margin-top: max(10px, 100dvh - 480px) }
.kind { color: var(--foreground) }
