.paper {
  flex: 1;
  min-height: 0;
  overflow-y: auto;
}

.sheet {
  position: relative;
  min-height: 100%;
}

/* The marks only line up with the text if these two wrap in exactly the same way. */
.marks,
textarea {
  box-sizing: border-box;
  margin: 0;
  padding: 1rem 1.5rem;
  border: 0;
  font: 1.1875rem / 1.75 var(--font-text);
  font-kerning: none;
  font-variant-ligatures: none;
  white-space: pre-wrap;
  overflow-wrap: break-word;
  word-spacing: 0.15em;
  tab-size: 4;
}

.marks {
  min-height: 12rem;
  color: transparent;
}

textarea {
  position: absolute;
  inset: 0;
  width: 100%;
  height: 100%;
  max-height: none;
  overflow: hidden;
  border-radius: 0;
  outline: none;
  background: transparent;
  box-shadow: none;
  resize: none;
  field-sizing: fixed;
}

.mark-split,
.mark-question,
.mark-hint,
.mark-tag {
  border-radius: 3px;
  box-decoration-break: clone;
}

.mark-split {
  background: var(--weld-soft);
  box-shadow: 0 2px var(--weld);
}

.mark-question {
  background: var(--doubt-soft);
  box-shadow: 0 2px var(--doubt);
}

.mark-hint {
  background: var(--hint-soft);
  box-shadow: 0 2px var(--hint);
}

#lit {
  scroll-margin-block: 4rem;
}

.mark-split#lit {
  box-shadow: 0 0 0 2px var(--weld);
}

.mark-question#lit {
  box-shadow: 0 0 0 2px var(--doubt);
}

.mark-hint#lit {
  box-shadow: 0 0 0 2px var(--hint);
}

.mark-tag {
  background: var(--secondary);
  box-shadow: 0 0 0 1px var(--border);
}

.mark-compound {
  border-bottom: 2px dotted var(--sea);
}

.legend {
  display: flex;
  flex-wrap: wrap;
  gap: 0.5rem 1.25rem;
  margin: 0;
  padding: 0.625rem 1.5rem;
  border-top: 1px solid var(--border);
  color: var(--muted-foreground);
  font-size: 0.8125rem;
  list-style: none;
}

.legend li {
  margin: 0;
}

.legend span {
  padding: 1px 4px;
}

@media (width < 56rem) {
  .marks,
  textarea {
    padding: 0.75rem 1rem;
    font-size: 1.0625rem;
  }

  .legend {
    padding-inline: 1rem;
  }
}
