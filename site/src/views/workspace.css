main { flex: 1; min-height: 0 }
.sides { display: flex; flex: none; width: auto; margin: 0.4rem }
.sides button { flex: 1 }
