.drives ol { margin: 0.3rem -0.5rem 0; padding: 0; list-style: none }
.drives li { margin: 0 }

button.drive {
  display: grid;
  grid-template-columns: auto minmax(0, 1fr) auto;
  align-items: center;
  gap: 0.15rem 0.55rem;
  width: 100%;
  padding: 0.35rem 0.5rem;
  border-radius: 8px;
  text-align: left;
  overflow-wrap: anywhere;
}

button.drive:hover { background: var(--lens) }
.drive small, .makeup { grid-column: 2 / -1 }
.drive small { color: var(--muted-foreground); font-size: 0.72rem }
.drive .muted { font-weight: 400 }

.makeup { display: flex; height: 7px }
.makeup i { background: var(--paint) }

.rank {
  flex: none;
  width: 1.25rem;
  border: 1.5px solid white;
  border-radius: 50%;
  background: #161c24;
  color: white;
  font-size: 0.7rem;
  line-height: calc(1.25rem - 2px);
  text-align: center;
}

/* Each rank has its own height, so that two drives on one day don't hide each other. */
.pin { top: calc(0.3rem + var(--place) * 1.15rem); display: flex; justify-content: center; align-items: center; pointer-events: none }
.pin::before { content: ""; position: absolute; inset: calc(50% - 1px) 0; background: #161c24 }
.pin .rank { position: relative }
