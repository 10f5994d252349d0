<svg xmlns="http://www.w3.org/2000/svg" viewBox="0 0 32 32">
  <rect width="32" height="32" rx="7" fill="#2a2160"/>
  <rect x="6" y="7" width="20" height="4" rx="2" fill="#ffcf70"/>
  <rect x="11" y="14" width="15" height="4" rx="2" fill="#7db4f5"/>
  <rect x="11" y="21" width="10" height="4" rx="2" fill="#ee8fb8"/>
</svg>
