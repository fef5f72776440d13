.ledger { padding: 0.9rem 1rem; border-radius: 0.6rem; background: var(--dusk) }

header { display: flex; align-items: center; justify-content: space-between }
h2 { font-size: 1.1rem; white-space: nowrap }

.grip { display: flex; align-items: center; gap: 0.3rem; color: var(--dim); font-size: 0.8rem }
.total { font-size: 2.1rem; font-weight: 700; line-height: 1 }
.total, .figure, .summary { font-variant-numeric: tabular-nums }

.ledger dl { display: grid; grid-template-columns: 1fr; gap: 0.3rem; margin: 0.75rem 0 }
.ledger dl > div { display: grid; grid-template-columns: 6.4rem 1fr 2.9rem; align-items: center }
dt, dd { margin: 0; color: inherit }
.figure { text-align: right; font-weight: 600 }

.bar { position: relative; height: 0.55rem; border-radius: 2px; background: var(--night) }
.bar span { position: absolute; height: 100%; background: var(--cord) }
.reversed .bar span { background: var(--gold) }

.bar::after {
  content: "";
  position: absolute;
  inset: -2px auto -2px 50%;
  border-left: 1px solid var(--dim);
}

.strip {
  display: grid;
  grid-template-columns: 1fr auto;
  gap: 0.25rem;
  padding-top: 0.6rem;
  border-top: 1px solid #27535a;
}

.coils { color: var(--gold) }
.note { margin-top: 0.3rem; color: var(--dim); font-size: 0.8rem }
.strip svg { grid-column: 1 / -1; width: 100% }
line { stroke: var(--cord); stroke-width: 18 }
line.left { stroke: var(--gold) }
circle { fill: none; stroke: var(--cream); stroke-width: 6 }

.summary {
  grid-area: summary;
  display: none;
  grid-template-columns: 1fr 1fr 1fr 1.6fr;
  align-content: center;
  gap: 0;
  margin: 0;
  padding: 0.4rem 0.5rem 0;
  line-height: 1.1;
  text-align: center;
  white-space: nowrap;
}

.summary dt { color: var(--dim); font-size: 0.75rem }
.summary dd { font-size: 1.1rem; font-weight: 600 }
.summary .turns { border-right: 1px solid #27535a }
