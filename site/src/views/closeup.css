.closeup { container-type: inline-size; display: flex; flex-direction: column; gap: 4px }

/* Scrolling here from the list brings the strip into view too, if the window has room. */
.closeup { scroll-margin-top: max(10px, 100dvh - 480px) }
.kind { color: var(--foreground) }

/* A caption that wraps has a row to itself, so that the buttons stay still from one leg to the next. */
@container (width < 540px) {
  .closeup > header h2 { flex: 1 }
  .closeup > header p { flex-basis: 100%; order: 1 }
}
