.column {
  position: absolute;
  top: 0;
  display: flex;
  align-items: end;
  width: max-content;
  max-width: min(15rem, 39%);
  padding-top: 0.5rem;
  pointer-events: none;
  user-select: none;
}

.column.under-timer { padding-top: 2.5rem }
.column.leftward { translate: -100% 0 }

.bubble {
  padding: 0.3rem 0.8rem;
  border-radius: 1rem 1rem 1rem 0.1rem;
  background: var(--cream);
  box-shadow: 0 3px 8px rgb(0 0 0 / 0.3);
  color: #33211d;
  font: italic 1.1rem/1.25 var(--font-heading);
}

.leftward .bubble { border-radius: 1rem 1rem 0.1rem 1rem }
