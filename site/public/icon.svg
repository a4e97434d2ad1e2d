<svg xmlns="http://www.w3.org/2000/svg" viewBox="0 0 32 32">
  <rect width="32" height="32" rx="7" fill="#1a1712"/>
  <circle cx="16" cy="16" r="5" fill="#e2a13f"/>
  <circle cx="16" cy="16" r="10" fill="none" stroke="#e2a13f" stroke-width="3" stroke-dasharray="2 5.85"/>
</svg>
