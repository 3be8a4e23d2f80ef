@import "stet/look";

@palette { color: #1f5fc4; gray: cool }

:root {
  --font-size: 14px;
  --radius: 6px;
  --bar-height: 48px;
  --code-type: var(--foreground);
  --mono: Menlo, Consolas, "DejaVu Sans Mono", "Liberation Mono", monospace;
  --paper-shadow: 0 0 0 1px rgb(20 30 50 / 8%), 0 2px 10px rgb(20 30 50 / 10%);
}

.app {
  display: grid;
  grid-template: auto minmax(0, 1fr) / minmax(0, 1fr);
  height: 100dvh;
}

.app > main {
  min-height: 0;
}

/* On a narrow screen the figure is above the text, and each scrolls by itself. */
.app.stacked > main {
  display: grid;
  grid-template: minmax(0, 7fr) minmax(0, 4fr) / minmax(0, 1fr);
}

.app.stacked > main > :last-child {
  border-top: 1px solid var(--input);
}

.top-bar {
  display: flex;
  align-items: center;
  gap: 10px;
  padding: 8px 16px;
  border-bottom: 1px solid var(--border);
}

.top-bar h1 {
  margin: 0 auto 0 0;
  font-size: 1.05rem;
  overflow: hidden;
  text-overflow: ellipsis;
  white-space: nowrap;
}

@media (max-width: 520px) {
  :root {
    --bar-height: 42px;
  }

  .top-bar {
    gap: 6px;
    padding: 6px 10px;
  }

  .top-bar h1 {
    font-size: 0.95rem;
  }
}

/* Toasts come up above the readout, and not over it. */
.toasts {
  --toasts-inset: auto 1rem 9rem auto;
}

.app:has(.with-octets) .toasts {
  --toasts-inset: auto 1rem calc(9rem + 16px) auto;
}
