.cell { display: grid; justify-items: start; padding-block: 0.3rem; font-variant-numeric: tabular-nums }
.cell small { color: var(--muted-foreground) }
.new { font-weight: 650 }
form, .verdict { max-width: none }
