<svg xmlns="http://www.w3.org/2000/svg" viewBox="0 0 32 32">
  <rect width="32" height="32" rx="7" fill="#11605e"/>
  <g fill="none" stroke="#fff" stroke-width="2" stroke-linecap="round">
    <circle cx="10" cy="24" r="3.5"/>
    <circle cx="22" cy="24" r="3.5"/>
    <path d="M12 21L19 4M20 21L13 4"/>
  </g>
</svg>
