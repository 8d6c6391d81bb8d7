<svg xmlns="http://www.w3.org/2000/svg" viewBox="0 0 32 32" fill="none" stroke-linecap="round">
  <rect width="32" height="32" rx="7" fill="#27324d"/>
  <path d="M6 18h14q5 0 5-5.5T19.5 7 14 12v14" stroke="#f2596a" stroke-width="4.5"/>
</svg>
