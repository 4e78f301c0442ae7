.unread { display: flex; flex-wrap: wrap; align-items: center; gap: 6px 10px; margin: 10px 10px 0 }
p { flex: 1 1 260px; margin: 0 }
