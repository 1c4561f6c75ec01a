.station-cards {
  display: grid;
  grid-template-columns: repeat(auto-fill, minmax(min(19rem, 100%), 1fr));
  gap: 1rem;
  padding: 0;
  list-style: none;
}

.station-cards > li { margin: 0 }
.down { border-color: var(--lost) }
.counts { display: flex; justify-content: space-between; gap: 1rem }
.counts > div { display: block }
.counts dt { font-size: 0.8125rem; font-weight: 400; color: var(--muted-foreground) }
.counts dd { margin: 0; font-size: 1.375rem; font-weight: 650 }
