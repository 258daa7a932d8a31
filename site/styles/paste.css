dialog.paste { width: min(72rem, 100vw - 1.5rem); max-width: none }
.paste form { max-width: none }
.paste label { max-width: 20rem }
.paste footer { flex-wrap: wrap }

.sheets { display: grid; grid-template-columns: minmax(0, 1fr) minmax(0, 2fr); gap: 1.25rem }

.sheet-field {
  --code-min-height: 14rem;
  --code-max-height: 14rem;
  display: grid;
  grid-template-columns: minmax(0, 1fr);
  align-content: start;
  gap: 0.4rem;
}

.sheet-field h3 { margin-right: auto; font-size: 0.9rem }
.found { font-weight: 600 }

.problems { max-height: 6.5rem; margin: 0; padding: 0; font-size: 0.8rem; list-style: none; overflow: auto }
.problems li { margin: 0 }

@media (max-width: 48rem) {
  .sheets { grid-template-columns: minmax(0, 1fr) }
  .sheet-field { --code-min-height: 8rem; --code-max-height: 8rem }
}
