<svg xmlns="http://www.w3.org/2000/svg" viewBox="0 0 32 32" stroke="#33231c" stroke-width="1.5">
  <path d="M7 8Q0 5 1 11Q4 14 7 12M25 8Q32 5 31 11Q28 14 25 12" fill="#4a342b"/>
  <rect x="6" y="3" width="20" height="27" rx="2" fill="#fffdf6"/>
  <rect x="9" y="15" width="14" height="10" rx="5" fill="#f7b1a8"/>
  <g fill="#33231c"><circle cx="12" cy="10" r="1"/><circle cx="20" cy="10" r="1"/><circle cx="16" cy="20" r="1.5"/></g>
</svg>
