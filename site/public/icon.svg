<svg xmlns="http://www.w3.org/2000/svg" viewBox="0 0 32 32">
  <path d="M2 14 8 5l15-1 7 9-3 12-10 4-12-4z" fill="#1c3aa9"/>
  <path d="m7 15 4-6h10l4 5-2 8-7 2-7-3z" fill="#3f66ff"/>
  <circle cx="20" cy="14" r="1.5" fill="#f5d273"/>
  <circle cx="13" cy="19" r="1.1" fill="#f5d273"/>
</svg>
