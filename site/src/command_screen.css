.facts { display: block }
.facts dt { font-size: 0.8125rem; font-weight: 400; color: var(--muted-foreground) }
.facts dd { margin: 0; white-space: pre-wrap; overflow-wrap: anywhere }
.facts dd + dt { margin-top: 0.75rem }
