h3 {
  margin: 0;
  font-size: 1rem;
}

p {
  margin: 0;
  color: var(--muted-foreground);
}

ul {
  display: flex;
  flex-wrap: wrap;
  gap: 0.5rem;
  margin: 0.5rem 0 0;
  padding: 0;
  list-style: none;
}

li {
  display: flex;
  align-items: center;
  margin: 0;
  padding-inline-start: 0.625rem;
  border-radius: var(--radius);
  background: var(--hint-soft);
  font: 1.0625rem var(--font-text);
  overflow-wrap: anywhere;
}

button {
  flex: none;
}
