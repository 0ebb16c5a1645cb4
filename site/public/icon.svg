<svg xmlns="http://www.w3.org/2000/svg" viewBox="0 0 32 32">
  <rect width="32" height="32" rx="7" fill="#f6dfb2"/>
  <path d="M3 22 12 8l5 7 3-3 9 10z" fill="#3f6b55"/>
  <path d="M0 21h32v4a7 7 0 0 1-7 7H7a7 7 0 0 1-7-7z" fill="#14606b"/>
</svg>
