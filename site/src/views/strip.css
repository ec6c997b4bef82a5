.chart { display: grid; grid-template-columns: 60px minmax(0, 1fr) }

/* This is room for the cursors' times, and for the ruler's last. */
@media print {
  .chart { padding: 0 44px 18px 0 }
  header p { display: none }
}
