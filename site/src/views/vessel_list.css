nav { display: flex; flex-direction: column; height: 100% }

header { display: flex; align-items: center; justify-content: space-between; padding: 0.75rem }
h2 { font-size: 1.1rem }

.vessels { overflow-y: auto; padding: 0 0.5rem 0.5rem; gap: 0 }
.vessels :global(li) { padding: 0; gap: 0; border: 0; box-shadow: none; background: var(--background) }
.vessels :global(li:has([aria-current="true"])) { background: var(--desk) }

.vessel { display: flex; flex: 1; justify-content: start; gap: 0.6rem; min-width: 0; padding: 0.3rem }
.words { display: grid; text-align: start }
.name { overflow: hidden; text-overflow: ellipsis; white-space: nowrap }
svg { flex: none; width: 2.75rem; height: 2.75rem; border-radius: 4px; background: var(--paper) }

@media (max-width: 999px) {
  nav { max-height: 13rem }
}
