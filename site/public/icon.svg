<svg xmlns="http://www.w3.org/2000/svg" viewBox="0 0 32 32">
  <rect width="32" height="32" rx="7" fill="#151c3a"/>
  <path d="M16 22V7l8 4" fill="none" stroke="#ffd27a" stroke-width="3" stroke-linecap="round" stroke-linejoin="round"/>
  <ellipse cx="12.5" cy="22" rx="5" ry="4" fill="#ffd27a"/>
</svg>
