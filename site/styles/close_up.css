main { --close-up-width: 66%; --lens: light-dark(#e6edf3, #1a222c) }

.details { display: grid; grid-template-columns: var(--close-up-width) minmax(0, 1fr); gap: 1.5rem }

.lens {
  height: 2.6rem;
  margin-top: -1.2rem;
  background: linear-gradient(light-dark(#bccad8, #3a4859), var(--lens));
  clip-path: polygon(var(--left) 0, calc(var(--right) + 1px) 0, calc(var(--right) + 1px) 45%, var(--close-up-width) 100%, 0 100%, var(--left) 45%);
}

.close-up { padding: 0.6rem 1rem 1rem; border-radius: 0 0 12px 12px; background: var(--lens) }
.close-up hgroup { display: flex; flex-flow: row wrap; align-items: baseline; gap: 0 0.75rem; margin-right: auto }
.close-up h3 { margin: 0.8rem 0 0.5rem; font-size: 0.85rem }
.close-up h3 small { margin-left: 0.4rem; color: var(--muted-foreground); font-size: 0.75rem; font-weight: 400 }
.window-buttons { display: flex; gap: 0.25rem }
.window-buttons button:not(:hover) { background: var(--card) }

.lanes { min-height: 3.6rem; max-height: 12rem; overflow: hidden auto }
.lanes p { color: var(--muted-foreground) }
.lane { position: relative; height: 1.8rem }

.approach { top: 0.62rem; border-top: 4px solid light-dark(#d9a514, var(--fetching)) }
.approach.canceled { border-top-style: dotted }

.ride {
  height: 1.5rem;
  border-radius: 4px;
  background: var(--carrying);
  color: #03211f;
  font-size: 0.65rem;
  font-weight: 600;
  line-height: 1.5rem;
  text-align: center;
  white-space: nowrap;
  text-overflow: ellipsis;
  overflow: hidden;
  container-type: inline-size;
}

@container (width < 1.55rem) { .ride span { display: none } }

.standstill {
  position: absolute;
  inset: 0.6rem 0.5rem auto;
  background: var(--asphalt);
  color: white;
  text-align: center;
}

@media (max-width: 62rem) {
  main { --close-up-width: 100% }
  .details { grid-template-columns: minmax(0, 1fr) }
}
