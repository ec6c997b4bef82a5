.chart { display: grid; grid-template-columns: 52px minmax(0, 1fr) }

.paper {
  position: relative;
  cursor: grab;
  touch-action: pan-y;
  user-select: none;
}

.paper:active { cursor: grabbing }
