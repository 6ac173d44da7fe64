<svg xmlns="http://www.w3.org/2000/svg" viewBox="0 0 32 32">
  <rect width="32" height="32" rx="7" fill="#1c1636"/>
  <path d="M19 3 8 18h7l-2 11 11-16h-7z" fill="#ffd27d"/>
</svg>
