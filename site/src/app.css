header {
  display: flex;
  flex-wrap: wrap;
  align-items: center;
  gap: 0 2.5rem;
  padding: 0.4rem 1rem;
  border-bottom: 1px solid var(--border);
}

h1 {
  display: flex;
  align-items: center;
  gap: 0.5rem;
  font-size: 1.4rem;
  color: var(--primary-text);
}

header :global([role="tablist"]) { border: 0; box-shadow: none }
.screen { height: 100%; margin: 0; padding: 0 }
.tools { display: flex; gap: 0.25rem; margin-inline-start: auto }

@media screen and (min-width: 1000px) {
  .app { display: flex; flex-direction: column; height: 100dvh }
  main { flex: 1; min-height: 0 }
}

@media print {
  header { display: none }
}

@media (max-width: 600px) {
  header { justify-content: space-between; gap: 0.25rem 0.5rem }
  h1 { font-size: 1.2rem }
  .tools { flex: 1 0 100%; justify-content: space-between; gap: 0 }
  .tools > :global(button:not(.icon)) { padding-inline: 0.25rem }
}
