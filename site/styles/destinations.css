.destinations { margin-top: 0.75rem }
.destinations h2 { margin-bottom: 0.6rem }
.destinations ol { margin: 0; padding: 0 }

.destinations li {
  display: grid;
  grid-template-columns: minmax(0, 1fr) auto;
  gap: 0.15rem 0.5rem;
  margin: 0 0 0.7rem;
  overflow-wrap: anywhere;
}

.destinations i { grid-column: 1 / -1; height: 7px; background: var(--muted-foreground) }
.destinations small { color: var(--muted-foreground); font-size: 0.72rem }
