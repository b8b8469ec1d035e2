<svg xmlns="http://www.w3.org/2000/svg" viewBox="0 0 32 32">
  <rect width="32" height="32" rx="8" fill="#38271d"/>
  <path d="M6 22q4-12 9-3t10-8" fill="none" stroke="#ec9a94" stroke-width="5" stroke-linecap="round"/>
</svg>
