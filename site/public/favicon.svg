<svg xmlns="http://www.w3.org/2000/svg" viewBox="0 0 32 32">
  <path d="M8 15a8 7 0 0 1 16 0z" fill="#e0a94f"/>
  <path d="M6 14h20l4 12H2z" fill="#b4500f" stroke="#b4500f" stroke-width="2" stroke-linejoin="round"/>
</svg>
