header {
  display: flex;
  align-items: center;
  justify-content: space-between;
  gap: 1rem;
  padding: 0.75rem 1rem;
  border-bottom: 1px solid var(--border);
}

h2 {
  margin: 0;
  font-size: 1rem;
}

p {
  margin: 0;
}

header p,
footer,
small {
  color: var(--muted-foreground);
  font-size: 0.8125rem;
}

footer {
  padding: 0.625rem 1rem;
  border-top: 1px solid var(--border);
}

.cards {
  flex: 1;
  overflow-y: auto;
  outline: none;
}

.finding {
  display: grid;
  grid-template-columns: minmax(0, 1fr) auto;
  gap: 0.125rem 0.75rem;
  padding: 0.625rem 1rem 0.625rem 0.8125rem;
  border-bottom: 1px solid var(--border);
  border-left: 3px solid var(--weld);
  overflow-wrap: anywhere;
}

.finding:hover {
  background: var(--muted);
}

.finding.current {
  background: var(--selected);
}

.finding.asks {
  border-left-color: var(--doubt);
}

.finding.hint {
  border-left-color: var(--hint);
}

h3 {
  margin: 0;
  font: 1.0625rem / 1.35 var(--font-text);
  letter-spacing: 0;
}

del {
  color: var(--muted-foreground);
  text-decoration: none;
}

del::after {
  content: "\a0→";
  color: var(--weld);
}

.hint del::after {
  color: var(--hint);
}

ins {
  font-weight: 700;
  text-decoration: none;
}

.line {
  place-self: start end;
  color: var(--muted-foreground);
  font-size: 0.8125rem;
  font-weight: 400;
}

.why {
  display: block;
}

.caution {
  grid-column: 1 / -1;
}

ul {
  margin: 0;
  padding: 0;
  list-style: none;
}

li {
  display: flex;
  flex-wrap: wrap;
  align-items: baseline;
  gap: 0 0.75rem;
  margin: 0;
}

.learn {
  display: flex;
  gap: 0.75rem;
}

.learn button {
  font-size: 0.8125rem;
}

.actions {
  display: flex;
  align-self: end;
  align-items: baseline;
  gap: 0.25rem;
}

.choices {
  display: grid;
  grid-column: 1 / -1;
  grid-template-columns: repeat(auto-fit, minmax(9rem, 1fr));
  gap: 0.5rem;
  margin-top: 0.375rem;
}

.choice {
  display: grid;
  align-content: start;
  justify-content: start;
  gap: 0;
  height: auto;
  padding: 0.5rem 0.75rem;
  border: 1px solid transparent;
  background: var(--doubt-soft);
  font-weight: 400;
  text-align: start;
  white-space: normal;
}

.choice:hover {
  border-color: var(--doubt);
}

.choice small {
  color: var(--doubt);
  font-size: 0.6875rem;
  font-weight: 700;
  letter-spacing: 0.06em;
  text-transform: uppercase;
}

.choice b {
  font: 700 1.0625rem / 1.35 var(--font-text);
}

.nothing {
  display: grid;
  justify-items: center;
  gap: 0.5rem;
  padding: 3rem 2rem;
  text-align: center;
}

.nothing :global(svg) {
  width: 2.25rem;
  height: 2.25rem;
  color: var(--sea);
}
