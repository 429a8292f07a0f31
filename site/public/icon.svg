<svg xmlns="http://www.w3.org/2000/svg" viewBox="0 0 32 32">
  <rect width="32" height="32" rx="7" fill="#2f6b55"/>
  <path d="M16 29V14M16 14V3.5M16 14l9 5.3M16 14l-9 5.3" fill="none" stroke="#fff" stroke-width="2.5" stroke-linecap="round"/>
  <circle cx="16" cy="14" r="2.8" fill="#ffd166"/>
</svg>
