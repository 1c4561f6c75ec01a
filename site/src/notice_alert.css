.notice { display: flex; align-items: center; gap: 0.75rem }
.notice p { flex: 1; max-width: none; margin: 0 }
.notice button { flex: none }
