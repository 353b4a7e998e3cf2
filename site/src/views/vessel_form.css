/* These rules reach into the form's sections, which are in files of their own. */
.vessel-form { position: relative; height: 100%; overflow-y: auto }

.vessel-form :global(section) {
  display: grid;
  grid-template-columns: minmax(0, 1fr);
  gap: 0.5rem;
  padding: 0.85rem 1rem 1rem;
  border-bottom: 1px solid var(--border);
}

.vessel-form :global(header) { display: flex; align-items: center; justify-content: space-between }
.vessel-form :global(.hint) { margin: 0; font-size: 0.8rem; color: var(--muted-foreground) }

.vessel-form :global(.fields) { display: flex; flex-direction: row; align-items: end; gap: 0.5rem }
.vessel-form :global(.fields > :is(input, label)) { flex: 1; min-width: 0 }
.vessel-form :global(:is(input:not([type]), select)) { width: 100%; min-width: 0 }

.vessel-form :global(.entry-table :is(th, td)) { height: auto; padding: 2px 4px }
.vessel-form :global(.entry-table input:not([type])) {
  width: 4.6rem;
  height: 1.75rem;
  min-height: 0;
  padding-inline: 0.4rem;
  text-align: end;
  font-variant-numeric: tabular-nums;
}

label { align-self: start }
.context { max-width: 6.5rem }

.vessel-form :global(.found) { --row-background: light-dark(#fde6d8, #4a2a1e) }
.vessel-form :global(div.found) {
  border-radius: 2px;
  background: var(--row-background);
  box-shadow: 0 0 0 4px var(--row-background);
}
