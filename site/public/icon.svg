<svg xmlns="http://www.w3.org/2000/svg" viewBox="0 0 32 32">
  <rect width="32" height="32" rx="7" fill="#1f4e6b"/>
  <path d="M8 23L24 9V23L8 9Z" fill="none" stroke="#fffdf8" stroke-width="2.5" stroke-linejoin="round"/>
  <circle cx="8" cy="23" r="4" fill="#f0b552"/>
</svg>
