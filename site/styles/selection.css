.road { cursor: crosshair; touch-action: pan-y }
.veil { top: 0; bottom: 0; background: var(--background); opacity: 0.6 }
.selection { top: 0; bottom: 0; border-radius: 1px; outline: 2px solid var(--foreground) }

.handle {
  position: absolute;
  top: calc(50% - 1.1rem);
  left: -6px;
  width: 10px;
  height: 1.8rem;
  border: 2px solid var(--foreground);
  border-radius: 5px;
  background: var(--background);
  cursor: ew-resize;
}

.handle.last { left: auto; right: -6px }

.hairline, .readout { position: absolute; pointer-events: none }
.hairline { top: 0; bottom: 0; border-left: 1px solid white }

.readout {
  bottom: calc(100% + 3px);
  z-index: 1;
  padding: 0.1rem 0.5rem;
  border-radius: 5px;
  background: var(--foreground);
  color: var(--background);
  font-size: 0.78rem;
  white-space: nowrap;
}

.road:not(:hover) .readout { display: none }

.period { display: flex; gap: 0.25rem; min-width: 0 }

/* Its size mustn't follow its text, or the toolbar could wrap and move the strip during a drag. */
#period { flex: 0 1 auto; width: 17.5rem; min-width: 0; padding-inline: 0; overflow: hidden }

.hint { margin-left: auto; color: var(--muted-foreground); font-size: 0.8rem }

@media (max-width: 40rem) {
  .period, .hint { order: 1; width: 100% }
  #period { flex-grow: 1; font-size: 0.8rem }
  .readout { font-size: 0.68rem }
}
