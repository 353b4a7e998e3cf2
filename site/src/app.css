header {
  display: flex;
  flex-wrap: wrap;
  align-items: center;
  gap: 0 2.5rem;
  padding: 0.4rem 1rem;
  border-bottom: 1px solid var(--border);
}

h1 {
  display: flex;
  align-items: center;
  gap: 0.5rem;
  font-size: 1.4rem;
  color: var(--primary-text);
}

header :global([role="tablist"]) { border: 0; box-shadow: none }
.screen { height: 100%; margin: 0; padding: 0 }
.tools { display: flex; gap: 0.25rem; margin-inline-start: auto }

@media screen and (min-width: 1000px) {
  .app { display: flex; flex-direction: column; height: 100dvh }
  main { flex: 1; min-height: 0 }
}

@media print {
  header { display: none }
}
