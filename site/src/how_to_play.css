.steps { display: grid; grid-template-columns: repeat(auto-fit, minmax(min(100%, 15rem), 1fr)); gap: 1.25rem; padding: 0 }
.steps li { display: flex; gap: 0.75rem; margin: 0 }
.steps p { margin: 0.15rem 0 0 }
.picture { flex: none; box-sizing: content-box; width: 1.25rem; height: 1.25rem; padding: 0.55rem; border-radius: 50%; background: #ffc61a; color: #2b1d14 }
.small-print { margin-block: 1.25rem 0 }
.stack > .small-print { margin: 0 }
h2 { outline: none }
