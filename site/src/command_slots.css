.ask { flex-basis: 100%; order: -1; max-width: none; margin: 0 }
