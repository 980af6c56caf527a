<svg xmlns="http://www.w3.org/2000/svg" viewBox="-20 -21 40 40">
  <path fill="#c99af0" stroke="#9d5ed6" d="M0 9C-12 10-19 2-17-7C-15-16-5-17 0-12C5-17 15-16 17-7C19 2 12 10 0 9Z"/>
  <path fill="#8b3fc7" d="M0-2C-7-3-11 4-8 10C-6 14-1 14 0 11C1 14 6 14 8 10C11 4 7-3 0-2Z"/>
  <path fill="#e9d3fb" d="M0 1C3 5 2 10 0 13C-2 10-3 5 0 1Z"/>
</svg>
