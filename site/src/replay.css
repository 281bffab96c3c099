.controls { display: flex; align-items: center; gap: 0.75rem }
.controls input { flex: 1; min-width: 0 }
.caption { margin: 0; text-align: center; overflow-wrap: anywhere }
