.scene { --sky: #a8dcf0; --horizon: #fdeccb; --sun: #ffe58a; --peaks: #e3b9a3; --hills: #a5bf7a; --road: #6b625c }

@media (prefers-color-scheme: dark) {
  .scene { --sky: #1b2447; --horizon: #7a4a5e; --sun: #f3eedd; --peaks: #463a5c; --hills: #2c4a44; --road: #45403d }
}

.scene {
  position: relative;
  isolation: isolate;
  overflow: hidden;
  padding: 0.5rem 0.25rem 1.25rem;
  border-radius: var(--radius);
  background: linear-gradient(var(--sky), var(--horizon) 75%);
  direction: ltr;
}

.sun { position: absolute; top: 8%; right: 4%; width: 3.5rem; aspect-ratio: 1; border-radius: 50%; background: var(--sun); box-shadow: 0 0 2.5rem #fff8 }
.layer { position: absolute; bottom: 0; left: 0; width: 200%; max-width: none }
.peaks { bottom: 3rem; height: 48%; fill: var(--peaks) }
.hills { bottom: 3rem; height: 22%; fill: var(--hills) }
.road { height: 3.1rem; background: linear-gradient(90deg, #ffe58a 50%, #0000 0) 0 80% / 6.25% 4px repeat-x var(--road) }

.van { position: relative; container-type: inline-size; max-width: 37rem; margin-inline: auto }
.open-sky { height: 5rem }
.body { display: block; width: 100%; height: auto }
.outlined { stroke: #3a2a20; stroke-width: 3; stroke-linecap: round; stroke-linejoin: round }
.rider { fill: var(--seat) }

@media (prefers-reduced-motion: no-preference) {
  .moving .peaks { animation: pass 120s linear infinite }
  .moving .hills { animation: pass 40s linear infinite }
  .moving .road { animation: pass 6s linear infinite }
  .odd-bump { animation: jolt 0.6s 0.7s }
  .even-bump { animation: lurch 0.6s 0.7s }
  .moving .spokes { animation: roll 1.2s linear infinite }
}

@keyframes pass { to { translate: -50% } }
@keyframes roll { to { rotate: 1turn } }
@keyframes jolt { 25% { translate: 0 -14px; rotate: -2deg } 60% { translate: 0 3px; rotate: 1deg } }
@keyframes lurch { 25% { translate: 0 -11px; rotate: -2.5deg } 60% { translate: 0 4px; rotate: 1.5deg } }
