.notepad {
  --ink: #27407a;
  --rule: #b9cfd6;
  padding: 0.8rem 0.9rem 0.9rem;
  border-top: 0.6rem solid #a3261b;
  border-radius: 3px;
  background: #fbf3dc;
  box-shadow: 0 3px 0 #d9cbaa, 0 8px 16px rgb(0 0 0 / 0.35);
  color: var(--ink);
  font-family: var(--font-heading);
  font-style: italic;
  rotate: -0.8deg;
}

h2 { padding-bottom: 0.3rem; border-bottom: 1px solid var(--rule); font: inherit; font-size: 1.3rem; font-weight: 700 }
ol { margin: 0; padding: 0; list-style: none }

li {
  display: flex;
  align-items: center;
  gap: 0.6rem;
  margin: 0;
  padding: 0.35rem 0;
  border-bottom: 1px solid var(--rule);
  font-size: 1.05rem;
}

.box { position: relative; flex: none; width: 0.95rem; height: 0.95rem; border: 1.5px solid; border-radius: 2px }
.box :global(svg) { position: absolute; inset: -0.55rem auto auto -0.2rem; width: 1.5rem; height: 1.5rem; color: #c4301f; stroke-width: 3 }
.done .title { color: #5d6a88; text-decoration: line-through }
.next .title { background: linear-gradient(transparent 25%, #f9dc7c 25% 90%, transparent 90%) }

.advice {
  grid-area: advice;
  padding: 0.7rem 0.75rem 0;
  color: var(--gold);
  font-size: 1.05rem;
  text-align: center;
}
