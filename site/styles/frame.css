/* The top bar, with the plan and the panel below it. */
.app {
  display: grid;
  grid-template: auto minmax(0, 1fr) / minmax(0, 1fr);
  height: 100dvh;
}

.app > main { display: flex; }

.top-bar {
  display: flex;
  align-items: center;
  gap: 0.25rem;
  min-height: 3.25rem;
  padding: 0 1rem;
  border-bottom: 1px solid var(--border);
}

.top-bar h1 {
  margin: 0 auto 0 0.4rem;
  font-size: 1.1rem;
  white-space: nowrap;
}

.logo {
  flex: none;
  width: 2.1rem;
  fill: none;
  stroke: var(--track);
  stroke-width: 3;
}
