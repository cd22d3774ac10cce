<svg xmlns="http://www.w3.org/2000/svg" viewBox="0 0 32 32" fill="none">
  <rect width="32" height="32" rx="7" fill="#10182e"/>
  <path d="M22 11a8 8 0 1 0 1 8" stroke="#f6b84b" stroke-width="11" stroke-dasharray="1 1.2"/>
  <path d="M22 11a8 8 0 1 0 1 8" stroke="#b5521b" stroke-width="6" stroke-linecap="round"/>
</svg>
