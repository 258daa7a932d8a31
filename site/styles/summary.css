.summary {
  display: grid;
  grid-template-columns: 1.1fr repeat(4, 1fr) 1.1fr;
  margin: 0.9rem 0;
  border: 1px solid var(--border);
  border-radius: 12px;
  background: var(--card);
  overflow: hidden;
}

.summary > div { display: grid; align-content: start; gap: 0.1rem; padding: 0.75rem 0.75rem 0.75rem 1.25rem }
.summary h2 { font-size: 0.85rem }
.summary strong { font-size: 1.5rem; line-height: 1.25; letter-spacing: -0.02em; white-space: nowrap }
.summary p { font-size: 0.85rem }
.summary small { font-size: 0.72rem; color: var(--muted-foreground) }

.paid { background: var(--asphalt); color: #e8edf3 }
.paid strong { font-size: 2.9rem; line-height: 1.05; color: #4fdccf }
.paid small { min-height: 2lh; margin: 0; color: inherit; line-height: 1.25 }

/* The signs between the figures make them read as a sum. */
.term { position: relative }
.term + .term { border-left: 1px solid var(--border) }

.term + .term::before {
  content: "+";
  position: absolute;
  top: 2.45rem;
  left: -0.5rem;
  width: 1rem;
  background: var(--card);
  color: var(--muted-foreground);
  font-size: 1.15rem;
  text-align: center;
}

.term + .term.total::before { content: "=" }

.drums { white-space: nowrap }

.drums span {
  display: inline-block;
  padding-left: 0.25em;
  border: 1px solid var(--asphalt);
  border-radius: 3px;
  background: var(--asphalt);
  color: white;
  font: 0.78rem/1.3 ui-monospace, monospace;
}

.drums i { display: inline-block; padding-right: 0.15em; background: white; color: #232b36; font-style: normal }

@media (max-width: 68rem) {
  .summary { grid-template-columns: repeat(3, 1fr) }
  .term + .term { border-left: 0 }
  .summary .term::before { display: none }
}

@media (max-width: 40rem) {
  .summary { grid-template-columns: 1fr 1fr }
  .summary > div { padding: 0.6rem 0.4rem 0.6rem 0.75rem }
  .term strong { font-size: 1.2rem }
  .paid strong { font-size: 2.2rem }
  .drums span { font-size: 0.68rem }
  .summary p { font-size: 0.78rem }
}
