@import "stet/look";

@palette { color: #0e5a7a; gray: cool }

/* Orange is for joints, violet for questions, green for hints and sea blue for a word's pieces. */
:root {
  --radius: 8px;
  --font-text: Charter, "Iowan Old Style", Georgia, "Liberation Serif", serif;
  --deck: #eaf0f4;
  --hull: #0b2537;
  --weld: #e8590c;
  --weld-ink: #a83d00;
  --weld-soft: #ffe6d2;
  --doubt: #7048e8;
  --doubt-soft: #ebe4ff;
  --hint: #2b8a3e;
  --hint-soft: #d9f5dc;
  --sea: #1280a8;
}

@media (prefers-color-scheme: dark) {
  :root {
    --deck: #0d151b;
    --weld: #ff8f47;
    --weld-ink: #ffb27d;
    --weld-soft: #4b2a13;
    --doubt: #ab93ff;
    --doubt-soft: #332a5e;
    --hint: #69db7c;
    --hint-soft: #1b3f26;
    --sea: #5fc3e8;
  }
}

.app {
  display: flex;
  flex-direction: column;
  min-height: 100dvh;
  background: var(--deck);
}

.masthead {
  display: flex;
  flex-wrap: wrap;
  align-items: center;
  gap: 0.25rem 1.25rem;
  min-height: 3.5rem;
  padding: 0.5rem max(1rem, (100% - 84rem) / 2 + 1rem);
  background: var(--hull);
  color: #fff;
}

.masthead h1 {
  margin: 0;
  font: 700 1.625rem / 1 var(--font-text);
}

.masthead h1 span {
  margin-left: 3px;
  padding-left: 3px;
  border-left: 3px solid #ff8f47;
}

.masthead p {
  margin: 0;
  color: #b5cddc;
}

.masthead [role="tablist"] {
  gap: 0.25rem;
  margin-inline-start: auto;
  border: 0;
  box-shadow: none;
}

.masthead [role="tab"] {
  padding: 0.375rem 0.875rem;
  border: 0;
  border-radius: 99px;
  box-shadow: none;
  color: #b5cddc;
}

.masthead [role="tab"]:hover,
.masthead [role="tab"][aria-selected="true"] {
  background: rgb(255 255 255 / 14%);
  color: #fff;
}

[role="tabpanel"] {
  margin: 0;
  padding: 0;
}

.workshop {
  display: grid;
  gap: 1rem;
  box-sizing: border-box;
  width: 100%;
  max-width: 84rem;
  margin-inline: auto;
  padding: 1rem;
}

.panel {
  display: flex;
  flex-direction: column;
  min-width: 0;
  min-height: 0;
  overflow: hidden;
  border: 1px solid var(--border);
  border-radius: 12px;
  background: var(--card);
}

.panel.library {
  gap: 1rem;
  box-sizing: border-box;
  width: min(60rem, 100% - 2rem);
  margin: 1rem auto;
  padding: clamp(1rem, 3vw, 1.5rem);
  background: var(--background);
}

.writing:has(textarea:focus) {
  border-color: var(--ring);
}

/* The card lets the pointer through to the text, and waits so that it doesn't flash in passing. */
.word-card {
  width: max-content;
  max-width: min(44rem, 100vw - 1rem);
  padding: 0.75rem 1rem;
  border: 1px solid var(--border);
  border-radius: 12px;
  background: var(--popover);
  box-shadow: 0 12px 32px rgb(5 25 40 / 22%);
  animation: appear 120ms 200ms backwards;
  pointer-events: none;
}

@keyframes appear {
  from {
    opacity: 0;
  }
}

/* With room for two columns, the page fills the window and each panel scrolls by itself. */
@media screen and (width >= 56rem) {
  .workshop {
    grid-template: minmax(0, 1fr) fit-content(45%) / minmax(0, 1fr) minmax(22rem, 35%);
    height: max(34rem, 100dvh - 3.5rem);
  }

  .findings {
    grid-area: 1 / 2 / span 2;
  }
}
