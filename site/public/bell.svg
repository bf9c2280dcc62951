<svg xmlns="http://www.w3.org/2000/svg" viewBox="0 0 32 32">
  <g transform="rotate(25 16 16)">
    <rect x="14" y="1" width="4" height="11" rx="2" fill="#8a2c49"/>
    <circle cx="16" cy="27" r="2.5" fill="#8a6420"/>
    <path d="M5 26c4-3 4-7 5-11 1-6 11-6 12 0 1 4 1 8 5 11z" fill="#e9b649"/>
  </g>
</svg>
