.ask { flex-basis: 100%; order: -1; margin: 0 }
