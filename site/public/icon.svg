<svg xmlns="http://www.w3.org/2000/svg" viewBox="0 0 32 32">
  <rect width="32" height="32" rx="7" fill="#141b22"/>
  <path d="M9 12a7 7 0 0 0 14 0z" fill="#9bd6f7"/>
  <path d="M10.5 5h11l1.5 7a7 7 0 0 1-14 0zM16 19v8m-5 0h10" fill="none" stroke="#f3c572" stroke-width="2" stroke-linecap="round" stroke-linejoin="round"/>
</svg>
