figure { margin: 0 }
.plate { display: block; fill: #000 }

@media screen {
  .plates { display: grid; height: 100% }
  aside { padding: 1rem; overflow-y: auto; border-inline-end: 1px solid var(--border) }
  .alert { display: grid; justify-items: start; gap: 0.25rem }
  .alert p { margin: 0 }

  .sheets {
    display: grid;
    grid-template-columns: repeat(auto-fit, minmax(min(26rem, 100%), 1fr));
    justify-items: center;
    gap: 1rem 2rem;
    padding: 0.75rem 2rem 2rem;
    overflow-y: auto;
    background: var(--desk);
  }

  figure { width: 100%; max-width: 46rem }
  figcaption { display: flex; align-items: center; justify-content: space-between; margin: 0 0 0.5rem }
  h2 { font-size: 1.2rem; color: var(--foreground) }
  .plate { width: 100%; background: var(--paper); box-shadow: var(--paper-shadow); cursor: pointer }
}

@media screen and (min-width: 1000px) {
  .plates { grid-template-columns: 19rem 1fr }
}

/* A plate has its own margins, and is printed at its true size. */
@media print {
  aside, figcaption { display: none }
  figure + figure { break-before: page }
  .plate { max-width: none }
  .paper-a4 { page: a4 }
  .paper-a4 .plate { width: 210mm; height: 297mm }
  .paper-letter { page: letter }
  .paper-letter .plate { width: 215mm; height: 279mm }
}
