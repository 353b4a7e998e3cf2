.frame { background: var(--paper); box-shadow: var(--paper-shadow) }
.board { display: block; width: 100%; background: var(--paper) }
