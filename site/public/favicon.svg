<svg xmlns="http://www.w3.org/2000/svg" viewBox="0 0 32 32" stroke="#2f2a3d" stroke-width="2">
  <circle cx="16" cy="16" r="14.5" fill="#ffd966"/>
  <path d="M11 10v2M21 10v2" stroke-width="3.5" stroke-linecap="round"/>
  <ellipse cx="16" cy="21" rx="5" ry="4.5" fill="#d62f4b"/>
</svg>
