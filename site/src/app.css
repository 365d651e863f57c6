.app { display: flex; flex-direction: column; height: 100dvh; min-height: 34rem }
main { flex: 1; min-height: 0 }
