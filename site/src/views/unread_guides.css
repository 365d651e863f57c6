.alert { display: flex; flex-flow: row wrap; align-items: center; gap: 0.5rem; border-radius: 0 }
.alert span { flex: 1 1 20rem }
