<svg xmlns="http://www.w3.org/2000/svg" viewBox="0 0 32 32">
  <rect width="32" height="32" rx="7" fill="#141d38"/>
  <circle cx="8" cy="12" r="3" fill="#d98cff"/>
  <circle cx="13" cy="12" r="3" fill="#2fd699"/>
  <circle cx="18" cy="12" r="3" fill="#ffd23f"/>
  <path d="M4 14h15q9 0 10 7H4z" fill="#e5383b"/>
  <path d="M4 24h23" stroke="#d6f3ff" stroke-width="2" stroke-linecap="round"/>
</svg>
