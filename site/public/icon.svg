<svg xmlns="http://www.w3.org/2000/svg" viewBox="0 0 32 32">
  <rect width="32" height="32" rx="5" fill="#f5edd8"/>
  <path d="M7 25 21 11" stroke="#dfb271" stroke-width="10" stroke-linecap="round"/>
  <circle cx="21" cy="11" r="6" fill="#e0ac35" stroke="#65400c" stroke-width="1.5"/>
</svg>
