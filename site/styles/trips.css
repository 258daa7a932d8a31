.trips { margin-top: 0.75rem }
.trips h2 { margin-bottom: 0.6rem }
.trips .trip-totals { margin: 0; font-weight: 600 }
.trips .not-counted { margin: -0.5rem 0 0 }

/* With the Stated column, the table fits a laptop only if it's packed closer. */
.trips :is(th, td):not(:first-child) { padding-inline-start: 0.25rem }
.trips .badge { display: flex; width: fit-content; margin-inline-start: auto }
