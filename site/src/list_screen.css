header {
  display: flex;
  flex-wrap: wrap;
  align-items: center;
  gap: 0.75rem 0.5rem;
}

hgroup {
  flex: 1 1 22rem;
}

h2,
p {
  margin: 0;
}

b {
  font: 700 1.0625rem var(--font-text);
}

.joint {
  padding: 0.125rem 0.5rem;
  border-radius: 4px;
  background: var(--weld-soft);
  color: var(--weld-ink);
  font-weight: 700;
}

.buttons {
  display: flex;
  justify-content: end;
  gap: 0.25rem;
}

.buttons button {
  flex: none;
  margin: 0;
}
