<svg xmlns="http://www.w3.org/2000/svg" viewBox="0 0 32 32" fill="none" stroke="#d9b972">
  <circle cx="16" cy="16" r="16" fill="#17293f" stroke="none"/>
  <circle cx="16" cy="16" r="12.5" stroke-width="1.5"/>
  <path d="m10 16.5 4 4 8-9" stroke-width="3" stroke-linecap="round" stroke-linejoin="round"/>
</svg>
