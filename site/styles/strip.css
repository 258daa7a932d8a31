.strip { margin-top: 0.6rem; user-select: none }
.overlay { position: absolute; box-sizing: border-box }

.road { position: relative; padding-bottom: 10px }
.road svg { display: block; width: 100%; height: 6.5rem; background: var(--asphalt) }
.road path { fill: var(--paint); shape-rendering: crispEdges }

.parking { bottom: 2px; height: 6px; min-width: 3px; margin-left: -1px; border-radius: 1px; background: var(--parked) }

.days, .ticks {
  position: relative;
  height: 1.2rem;
  color: var(--muted-foreground);
  font-size: 0.72rem;
  line-height: 1.2rem;
  text-indent: 3px;
  white-space: pre;
  overflow: hidden;
}

/* A day says as much about itself as it has room for. */
.days > div { height: 100%; border-left: 1px solid var(--border); container-type: inline-size }
.days b { color: var(--foreground); font-weight: 600 }
@container (width < 5rem) { .days .month { display: none } }
@container (width < 2.6rem) { .days .weekday { display: none } }
@container (width < 1rem) { .days b { display: none } }

.ticks { z-index: 1; animation: appear 0.7s ease-in }
.ticks > div { position: absolute; right: 0; height: 100%; border-left: 1px solid var(--parked); container-type: inline-size }
@container (width < 3.6rem) { .ticks span { display: none } }

@keyframes appear { from { opacity: 0 } }
@media (prefers-reduced-motion: reduce) { .ticks { animation: none } }

@media (max-width: 40rem) {
  .ticks > div:nth-child(even) { display: none }
  .overview .days > div:nth-child(7n + 1) b { display: inline }
  .overview .days > div:not(:nth-child(7n + 1)) { border-color: transparent }
}
