<svg xmlns="http://www.w3.org/2000/svg" viewBox="0 0 32 32">
  <rect width="32" height="32" rx="7" fill="#2b9160"/>
  <ellipse cx="12" cy="25" rx="6" ry="3" fill="#12160f"/>
  <path d="M12 5h14l-3 5l3 5H12z" fill="#de4b3c"/>
  <path d="M12 25V5" stroke="#fff" stroke-width="2" stroke-linecap="round"/>
</svg>
