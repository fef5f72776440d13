.timer {
  position: absolute;
  top: 0.6rem;
  right: 0.6rem;
  display: flex;
  align-items: center;
  gap: 0.4rem;
  padding: 0.2rem 0.7rem;
  border-radius: 1rem;
  background: rgb(11 38 45 / 0.7);
  font-variant-numeric: tabular-nums;
  pointer-events: none;
  user-select: none;
}

.timer.narrow {
  top: 0.3rem;
  right: 0.3rem;
  justify-content: center;
  width: 3.5rem;
  padding: 0.15rem 0.2rem;
  border-radius: 0.6rem;
  font-size: 0.75rem;
  line-height: 1.15;
  text-align: center;
}

.timer.narrow :global(svg) { display: none }
