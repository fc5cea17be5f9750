<svg xmlns="http://www.w3.org/2000/svg" viewBox="0 0 32 32">
  <rect width="32" height="32" rx="7" fill="#0b2537"/>
  <path d="M4 11h8v10H4zM20 11h8v10h-8z" fill="#5fc3e8"/>
  <rect x="13" y="7" width="6" height="18" rx="1.5" fill="#ff8f47"/>
</svg>
