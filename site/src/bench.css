header {
  display: flex;
  flex-wrap: wrap;
  align-items: baseline;
  justify-content: space-between;
  gap: 0 1rem;
  padding: 0.75rem 1.5rem 0.5rem;
}

h2 {
  margin: 0;
  font-size: 1rem;
}

p {
  margin: 0;
  color: var(--muted-foreground);
  font-size: 0.8125rem;
}

/* The room is kept for a usual word, so that the text above doesn't jump from word to word. */
.work {
  --pipe-size: 1.75rem;

  display: flex;
  flex-wrap: wrap;
  align-items: start;
  justify-content: space-between;
  gap: 0.5rem 1rem;
  min-height: 9.5rem;
  padding: 0 1.5rem 0.75rem;
  overflow-y: auto;
}

@media (width < 56rem) {
  header,
  .work {
    --pipe-size: 1.0625rem;

    padding-inline: 1rem;
  }
}
