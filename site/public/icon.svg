<svg xmlns="http://www.w3.org/2000/svg" viewBox="0 0 32 32">
  <rect width="32" height="32" rx="5" fill="#1e2550"/>
  <path d="M0 7Q16 17 32 7M0 18Q16 30 32 18M8 11V22M16 12V24M24 11V22" fill="none" stroke="#ffd866" stroke-width="3"/>
</svg>
