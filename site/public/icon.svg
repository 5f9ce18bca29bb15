<svg xmlns="http://www.w3.org/2000/svg" viewBox="0 0 32 32">
  <path d="M16 2l13 6.5L16 15 3 8.5z" fill="#ffc857"/>
  <path d="M3 8.5L16 15v15L3 23.5z" fill="#ff7847"/>
  <path d="M29 8.5L16 15v15l13-6.5z" fill="#d9531e"/>
</svg>
