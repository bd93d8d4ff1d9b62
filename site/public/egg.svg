<svg xmlns="http://www.w3.org/2000/svg" viewBox="0 0 32 32">
  <rect width="32" height="32" rx="7" fill="#3a2f30"/>
  <path d="M16 5c6 0 14 22 0 22S10 5 16 5z" fill="#ffeedd" stroke="#f0a04b" stroke-width="2"/>
</svg>
