/* Only the styles change on a narrow screen, since drawing the form anew would lose what's half typed. */
@media (max-width: 999px) {
  .measuring { display: block; height: auto; overflow: visible }
  .measuring > :global(.pane) { min-width: 0; overflow: visible }
  .measuring > :global([role="separator"]) { display: none }
}
