.chart { display: grid; grid-template-columns: 60px minmax(0, 1fr) }
