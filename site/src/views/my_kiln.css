.settings { display: flex; align-items: center; gap: 0.8rem }
.settings button { flex: none }
p { margin: 0 }
.others { margin: 0; padding: 0; list-style: none; font-size: 0.85rem }
