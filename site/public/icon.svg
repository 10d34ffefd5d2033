<svg xmlns="http://www.w3.org/2000/svg" viewBox="-16 -16 32 32">
  <path fill="#e02d4b" d="M0-15l-4 3-5-1-1 5-5 2 2 6-2 6 5 2 1 5 5-1 4 3z"/>
  <path fill="#2f78e8" d="M0-15l4 3 5-1 1 5 5 2-2 6 2 6-5 2-1 5-5-1-4 3z"/>
  <circle r="5" fill="#ffdd45"/>
</svg>
