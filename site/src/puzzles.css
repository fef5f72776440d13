header { display: flex; align-items: center; justify-content: space-between }
.unsaved { color: var(--gold) }
ol { margin: 0.5rem 0 0; padding: 0; list-style: none }
li { margin: 0; border-top: 1px solid var(--border) }

li :global(button) {
  display: grid;
  grid-template-columns: 1fr auto;
  align-items: center;
  gap: 0 0.75rem;
  width: 100%;
  padding: 0.5rem;
  text-align: left;
}

li :global(button:hover) { background: #1d4d54 }
li :global([aria-current]) b { color: var(--gold) }
small { grid-column: 1; color: var(--dim) }
.best { grid-area: 1 / 2 / 3; color: var(--gold); font-variant-numeric: tabular-nums; white-space: nowrap }

/* A puzzle is jotted on a leaf from the notepad. */
.brief {
  --ink: #27407a;
  grid-area: advice;
  display: flex;
  flex-wrap: wrap;
  align-items: center;
  gap: 0.3rem 1rem;
  margin: 0.4rem 0.75rem 0;
  padding: 0.3rem 0.5rem 0.4rem;
  border-radius: 3px;
  background: #fbf3dc;
  color: var(--ink);
}

.words { flex: 1 1 18rem; display: grid; grid-template-columns: 1fr auto; align-items: baseline; column-gap: 0.5rem; line-height: 1.25 }
.brief h2 { font: italic 700 1rem/1.25 var(--font-heading) }
.goal { order: 1; grid-column: 1 / -1; font-size: 0.85rem }
.twirls { color: #a3261b; font-size: 0.8rem; font-weight: 600; white-space: nowrap }

.actions { flex: 1 1 18rem; display: flex; gap: 0.25rem }

.actions > :global(button) {
  flex: 1 1 auto;
  min-width: 2.75rem;
  height: auto;
  min-height: 2.25rem;
  padding: 0.1rem 0.25rem;
  border: 1px solid #9fb0c4;
  background: none;
  box-shadow: none;
  color: var(--ink);
  font-size: 0.8rem;
  font-weight: 600;
  white-space: normal;
  line-height: 1.1;
  touch-action: manipulation;
}

.actions > :global(button:hover) { background: #f9dc7c }

.result {
  position: absolute;
  bottom: 0.5rem;
  left: 50%;
  display: flex;
  align-items: center;
  translate: -50%;
  border-radius: 0.6rem;
  background: var(--gold);
  box-shadow: 0 3px 8px rgb(0 0 0 / 0.3);
  color: #33211d;
  pointer-events: none;
}

.result p { white-space: nowrap; padding: 0.55rem 0.75rem; font: italic 700 1.1rem/1.25 var(--font-heading) }
.result :global(button) { margin: 0.25rem 0.25rem 0.25rem 0; border: 0; background: var(--night); color: var(--cream); pointer-events: auto }
