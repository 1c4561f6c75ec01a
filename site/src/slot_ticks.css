.station { display: grid; grid-template-columns: 6.5rem 1fr; gap: 0.5rem; padding-top: 0.75rem; border-top: 1px solid var(--border) }
h3 { display: grid; place-content: start; justify-items: start; gap: 0.25rem; font-size: 0.9375rem; overflow-wrap: anywhere }
.ticks { display: grid; grid-template-columns: repeat(auto-fill, minmax(9.25rem, 1fr)); gap: 0.5rem }

.tick { display: flex; align-items: start; gap: 0.5rem; padding: 0.5rem; border: 1px solid var(--border); border-radius: var(--radius); cursor: pointer }
.tick:has(:checked) { border-color: var(--main); background: color-mix(in srgb, var(--main) 8%, var(--card)) }
.tick span { display: grid; font-variant-numeric: tabular-nums }
.tick small { font-size: 0.75rem }
.tick .held-main { color: var(--main); font-weight: 600 }
.tick .held-backup { color: var(--backup); font-weight: 600 }

@media (width < 40rem) {
  .station { grid-template-columns: 1fr }
}
