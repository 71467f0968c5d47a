<svg xmlns="http://www.w3.org/2000/svg" viewBox="0 0 32 32">
  <rect width="32" height="32" rx="7" fill="#33202f"/>
  <circle cx="8" cy="9" r="4.5" fill="#e9b44c"/>
  <circle cx="16" cy="16" r="4.5" fill="#e9b44c"/>
  <circle cx="24" cy="23" r="4.5" fill="#e8627f"/>
</svg>
