<svg xmlns="http://www.w3.org/2000/svg" viewBox="0 0 16 16">
  <rect width="16" height="16" rx="2" fill="#fbfaf6"/>
  <path d="M1 4h5v4h4v4h5" fill="none" stroke="#1a1915" stroke-width="2"/>
</svg>
