<svg xmlns="http://www.w3.org/2000/svg" viewBox="0 0 32 32">
  <rect width="32" height="32" rx="3" fill="#141a2e"/>
  <path d="M4 28 22 10" stroke="#5eead4" stroke-width="3" stroke-linecap="round"/>
  <rect x="15" width="17" height="12" rx="3" fill="#ffd166"/>
</svg>
