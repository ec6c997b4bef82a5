.chart { display: grid; grid-template-columns: 52px minmax(0, 1fr) }
