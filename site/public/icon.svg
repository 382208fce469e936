<svg xmlns="http://www.w3.org/2000/svg" viewBox="0 0 32 32">
  <rect width="32" height="32" rx="7" fill="#1e1839"/>
  <path d="M12.5 4 16 6l3.5-2-1.5 7c4 2 6 5 7.5 9h-19c1.5-4 3.5-7 7.5-9z" fill="#e63a60"/>
  <path d="M6.5 20h19l1.5 8H5z" fill="#f6eff2"/>
</svg>
