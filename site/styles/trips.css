.trips, .destinations { margin-top: 0.75rem }
.trips h2, .destinations h2 { margin-bottom: 0.6rem }
.trips .trip-totals { margin: 0; font-weight: 600 }
.trips .not-counted { margin: -0.5rem 0 0 }

/* With the Stated column, the table fits a laptop only if it's packed closer. */
.trips :is(th, td):not(:first-child) { padding-inline-start: 0.25rem }
.trips .badge { display: flex; width: fit-content; margin-inline-start: auto }

.destinations ol { margin: 0; padding: 0 }

.destinations li {
  display: grid;
  grid-template-columns: minmax(0, 1fr) auto;
  gap: 0.15rem 0.5rem;
  margin: 0 0 0.7rem;
  overflow-wrap: anywhere;
}

.destinations i { grid-column: 1 / -1; height: 7px; background: var(--muted-foreground) }
.destinations small { color: var(--muted-foreground); font-size: 0.72rem }
