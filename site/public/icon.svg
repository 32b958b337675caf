<svg xmlns="http://www.w3.org/2000/svg" viewBox="0 0 32 32">
  <circle cx="16" cy="16" r="14" fill="#fbf7ea" stroke="#1f3d45" stroke-width="3"/>
  <path d="M7 16a9 9 0 0 1 12-8.5" fill="none" stroke="#3db577" stroke-width="3.5"/>
  <path d="M16 16l9.5-4" stroke="#d5281b" stroke-width="2.5" stroke-linecap="round"/>
  <circle cx="16" cy="16" r="2.5" fill="#1b2428"/>
</svg>
