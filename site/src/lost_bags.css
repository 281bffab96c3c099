.above-van { order: -1 }
