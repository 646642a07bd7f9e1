<svg xmlns="http://www.w3.org/2000/svg" viewBox="0 0 32 32">
  <rect width="32" height="32" rx="7" fill="#12303f"/>
  <g fill="none" stroke="#ffd98a" stroke-width="2.4" stroke-linecap="round">
    <circle cx="16" cy="8" r="2.6"/>
    <path d="M16 11v15M11.5 14.5h9M7 18a9 8 0 0 0 18 0"/>
  </g>
</svg>
