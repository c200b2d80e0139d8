<svg xmlns="http://www.w3.org/2000/svg" viewBox="0 0 32 32">
  <rect width="32" height="32" rx="7" fill="#1f3236"/>
  <ellipse cx="16" cy="22" rx="13" ry="5.5" fill="none" stroke="#ffa94d" stroke-width="1.5"/>
  <ellipse cx="16" cy="21" rx="8" ry="3.5" fill="#7d8a38"/>
  <path d="M12 20 8 10M15 20 14 6M18 20 20 7M20 20 25 12" stroke="#e2c775" stroke-width="2" stroke-linecap="round"/>
</svg>
