<svg xmlns="http://www.w3.org/2000/svg" viewBox="0 0 32 32">
  <rect width="32" height="32" rx="8" fill="#0f6b66"/>
  <path d="M4 17h3c5 0 6-8 3-8s-3 14 3 14 7-14 4-14-3 14 3 14c4 0 4-6 8-6" fill="none" stroke="#fff" stroke-width="2.2" stroke-linecap="round"/>
</svg>
