.catalog > :global(*) { margin-bottom: 0.75rem }
header { display: flex; align-items: center; justify-content: space-between }
h2 { font-size: 1.4rem }
small { display: block }
.link { text-align: start; white-space: normal }

@media screen {
  .catalog {
    position: relative;
    height: 100%;
    padding: 1rem max(1rem, 50vw - 39rem);
    overflow-y: auto;
  }
}

@media print {
  header button, .filters { display: none }
  /* Paper can't scroll, so the columns close up to leave room for the last. */
  .catalog :global(:is(th, td)) { min-width: 0; padding-inline: 0.3rem; font-size: 0.75rem }
  .link, small { font-size: 0.75rem }
}
