<svg xmlns="http://www.w3.org/2000/svg" viewBox="0 0 32 32">
  <rect width="32" height="32" rx="7" fill="#17695a"/>
  <path d="M6 10h8M6 16h6M6 22h8M22 13.5h5M22 18.5h5" stroke="#fffdf7" stroke-width="2.2" stroke-linecap="round"/>
  <path d="M18 0v32" stroke="#f2b544" stroke-width="1.5"/>
</svg>
