<svg xmlns="http://www.w3.org/2000/svg" viewBox="0 0 32 32">
  <rect width="32" height="32" rx="7" fill="#284654"/>
  <path d="M8 6l6 8M24 6l-6 8M8 17l6 8M24 17l-6 8" stroke="#f0e6d0" stroke-width="5.5" stroke-linecap="round"/>
</svg>
