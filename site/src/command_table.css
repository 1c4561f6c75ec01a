.cell { display: grid; justify-items: start; padding-block: 0.3rem; font-variant-numeric: tabular-nums }
.cell a { font-weight: 600 }
.cell small { color: var(--muted-foreground) }
.note-line { max-width: 20rem; font-size: 0.875em; font-weight: 400; white-space: normal; overflow-wrap: anywhere }
.lost { color: var(--lost); text-decoration: line-through }
.search { max-width: 15rem }
