<svg xmlns="http://www.w3.org/2000/svg" viewBox="0 0 32 32" fill="none" stroke-width="4" stroke-linecap="round">
  <path d="M8 16c10 0 8-10 21-10" stroke="#d9641e"/>
  <path d="M8 16c10 0 8 10 21 10" stroke="#2f78dc"/>
  <circle cx="8" cy="16" r="6" fill="#1f6f5c"/>
</svg>
