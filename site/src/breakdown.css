.breakdown {
  display: flex;
  flex-wrap: wrap;
  gap: 1rem 2.5rem;
}

figure {
  min-width: 0;
  margin: 0;
}

figcaption {
  margin: 0 0 0.75rem;
  color: var(--foreground);
  font-size: 1rem;
  overflow-wrap: anywhere;
}

figcaption b {
  margin-right: 0.375rem;
  font-family: var(--font-text);
  font-size: 1.125rem;
}

small {
  color: var(--muted-foreground);
}

ol {
  display: flex;
  flex-wrap: wrap;
  gap: 0.75rem 2px;
  margin: 0;
  padding: 0;
  list-style: none;
}

li {
  display: flex;
  flex-direction: column;
  min-width: 0;
  margin: 0;
  text-align: center;
}

.letters {
  margin-block: 4px;
  padding: 0.25em 0.5em;
  border-radius: 4px;
  font: 700 var(--pipe-size, 1.25rem) / 1.3 var(--font-text);
  overflow-wrap: anywhere;
}

.gloss {
  align-self: center;
  max-width: 9rem;
  padding: 0.125rem 0.25rem 0;
  font-size: 0.875rem;
  line-height: 1.25;
}

.stem .letters {
  background: linear-gradient(#2180a6, #126488 45%, #0c4d6b);
  color: #fff;
}

/* A joint stands proud of the pipe, as a flange does. */
.joint .letters {
  margin-block: 0;
  padding: calc(0.25em + 4px) 0.35em;
  background: linear-gradient(#ffb072, #ff8f47 45%, #ee7422);
  color: #351500;
}

.joint .gloss {
  color: var(--weld-ink);
}

.ending .letters {
  border-radius: 4px 1em 1em 4px;
  background: var(--accent);
}

.unknown .letters {
  outline: 2px dashed var(--input);
  outline-offset: -2px;
}

.ending .gloss,
.unknown .gloss {
  color: var(--muted-foreground);
}

@media (width < 30rem) {
  .letters {
    padding-inline: 0.3em;
  }

  .gloss {
    padding-inline: 2px;
    font-size: 0.75rem;
  }
}
