<svg xmlns="http://www.w3.org/2000/svg" viewBox="0 0 32 32">
  <rect x="20" width="3" height="10" rx="1.5" fill="#33281c"/>
  <rect x="6" y="7" width="20" height="25" rx="5" fill="#ffcf3f"/>
  <path d="M12 16a4 4 0 1 1 6 3.5c-1.5 1-2 1.5-2 3M16 27v.1" fill="none" stroke="#33281c" stroke-width="3" stroke-linecap="round"/>
</svg>
