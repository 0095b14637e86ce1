<svg xmlns="http://www.w3.org/2000/svg" viewBox="0 0 32 32">
  <rect width="32" height="32" rx="7" fill="#171a3a"/>
  <path d="M5 21h22l-3 6H8z" fill="#ffd166"/>
  <path d="M16 21V11C16 3 8 4 8 16M16 11c0-8 8-7 8 5" fill="none" stroke="#8fdcff" stroke-width="2.5" stroke-linecap="round"/>
</svg>
