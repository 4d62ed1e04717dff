<svg xmlns="http://www.w3.org/2000/svg" viewBox="0 0 32 32">
  <g stroke="#6b4020" stroke-width="1.5">
    <circle cx="8" cy="7" r="4.5" fill="#f7a8a8"/>
    <circle cx="24" cy="7" r="4.5" fill="#f7a8a8"/>
    <path d="M16 6c7 0 10 4 11 9 7 8 1 15-11 15S-2 23 5 15c1-5 4-9 11-9z" fill="#efa548"/>
  </g>
  <path d="M4 22c4-4 8-2 12-5 4 3 8 1 12 5 0 5-5 7-12 7S4 27 4 22z" fill="#fff6e8"/>
  <circle cx="11" cy="15" r="2" fill="#24150d"/>
  <circle cx="21" cy="15" r="2" fill="#24150d"/>
  <circle cx="16" cy="20" r="1.8" fill="#e87f86"/>
</svg>
