<svg xmlns="http://www.w3.org/2000/svg" viewBox="0 0 32 32" stroke="#3a2a20" stroke-width="2">
  <rect x="10" y="3" width="12" height="10" rx="3" fill="none"/>
  <rect x="2" y="9" width="28" height="20" rx="4" fill="#c8441a"/>
  <rect x="12" y="9" width="8" height="20" fill="#ffc61a"/>
</svg>
