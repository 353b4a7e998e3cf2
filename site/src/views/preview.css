.preview {
  display: grid;
  /* The drawing shrinks to leave room for the figures under it. */
  grid-template-columns: minmax(0, max(24rem, (100dvh - 16rem) * 8 / 7));
  place-content: start center;
  gap: 0.75rem;
  height: 100%;
  padding: 0.75rem 1.25rem;
  overflow-y: auto;
  background: var(--desk);
}

header { display: flex; align-items: center; gap: 0.5rem }
h2 { font-size: 1.4rem; overflow-wrap: anywhere }
.end { margin-inline-start: auto }

.figures { display: flex; flex-wrap: wrap; justify-content: space-between; gap: 0.5rem 1.25rem }
dt { font-size: 0.8rem; color: var(--muted-foreground) }
dd { margin: 0; font: 1.35rem / 1.9rem var(--font-heading) }
.lack { font-size: 1rem; font-style: italic }

.rejection { display: flex; flex-wrap: wrap; align-items: center; justify-content: space-between }
.rejection p { margin: 0 }
