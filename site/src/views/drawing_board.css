.frame { container-type: inline-size; background: var(--paper); box-shadow: var(--paper-shadow) }
/* What's inside the frame shrinks to fit, so the board takes its width from the frame itself. */
.board { display: block; width: 100cqw; background: var(--paper) }
.pointing { cursor: pointer }

.stretch { fill: none; stroke: #f9cdb4; stroke-width: 2.6; stroke-linecap: round; stroke-linejoin: round }
.guide { stroke: var(--marker); stroke-width: 0.18; stroke-dasharray: 0.3 0.7 }
.marker { fill: var(--marker); stroke: var(--paper); stroke-width: 0.25 }
.marker.guessed { fill: var(--paper); stroke: var(--marker) }
text { fill: var(--marker); font-size: 3.4px; user-select: none }

.attempt { fill: #0000000f; stroke: #555; stroke-width: 0.22; stroke-dasharray: 0.4 0.5 }
.trouble { fill: #d0202018; stroke: #d02020; stroke-width: 0.5 }

.caption { margin: 0; font-size: 0.85rem; text-align: center; color: var(--muted-foreground) }
.measurement { font-weight: 600; color: var(--primary-text) }
