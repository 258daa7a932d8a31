/* Paid miles are the one cool color, so that every warm patch is an empty car. */
:root {
  --carrying: #17a89e;
  --fetching: #ffd966;
  --cruising: #f58a3c;
  --unexplained: #d9479b;
  --parked: #8794a6;
  --asphalt: light-dark(#232b36, #2a333f);
}

.is-carrying { --paint: var(--carrying) }
.is-fetching { --paint: var(--fetching) }
.is-cruising { --paint: var(--cruising) }
.is-unexplained { --paint: var(--unexplained) }
.is-parked { --paint: linear-gradient(var(--asphalt) 65%, var(--parked) 0) }

.keyed::before {
  content: "";
  display: inline-block;
  width: 0.8em;
  height: 0.8em;
  margin-right: 0.45em;
  border-radius: 2px;
  background: var(--paint);
}

main {
  max-width: 92rem;
  margin: 0 auto;
  padding: 1rem clamp(1rem, 3vw, 2.5rem) 4rem;
  font-variant-numeric: tabular-nums;
  print-color-adjust: exact;
}

.toolbar > * { margin-block: 0 }
main h2 { font-size: 1rem }

.masthead, .toolbar {
  display: flex;
  flex-wrap: wrap;
  align-items: center;
  gap: 0.5rem 0.75rem;
}

.masthead hgroup {
  display: flex;
  flex-flow: row wrap;
  align-items: baseline;
  gap: 0 1rem;
  margin-right: auto;
  overflow-wrap: anywhere;
}

.masthead h1 { font-size: 1.4rem; letter-spacing: -0.02em }

.cautions { margin-top: 0.9rem }

.method {
  display: grid;
  grid-template-columns: repeat(auto-fit, minmax(10rem, 1fr));
  gap: 1.25rem 2rem;
  margin-top: 2.5rem;
  padding-top: 1.25rem;
  border-top: 1px solid var(--border);
}

.method h2 { margin-bottom: 0.25rem; font-size: 0.85rem }
.method p, .method dl { color: var(--muted-foreground); font-size: 0.82rem }
.method dl > div { padding-block: 0.15rem }
.method select { display: inline-flex; width: auto; height: 1.6rem; min-height: 0; padding-block: 0 }
