<svg xmlns="http://www.w3.org/2000/svg" viewBox="0 0 32 32">
  <rect width="32" height="32" rx="7" fill="#0e1729"/>
  <path d="M16 5 3 26h13z" fill="#86ccff"/>
  <path d="M16 5l13 21H16z" fill="#ffb866"/>
</svg>
