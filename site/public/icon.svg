<svg xmlns="http://www.w3.org/2000/svg" viewBox="0 0 32 32">
  <rect x="2" y="3" width="28" height="26" rx="6" fill="#ffc968"/>
  <path d="M13 28c0-8 0-15 4-20 2-2 5 0 4 3-2 5-6 9-8 17z" fill="#d8142f"/>
</svg>
