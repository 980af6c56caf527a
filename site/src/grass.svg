<svg xmlns="http://www.w3.org/2000/svg" viewBox="0 0 280 240" width="280" height="240">
  <defs>
    <path id="tuft" d="M0 0Q-1-7-6-11M0 0Q0-9 1-14M0 0Q2-6 7-9"/>
    <g id="daisy" opacity="0.4">
      <path d="M0-5V5M-5 0H5M-3.5-3.5L3.5 3.5M3.5-3.5L-3.5 3.5" stroke="#fff" stroke-width="2.6" stroke-linecap="round"/>
      <circle r="2.2" fill="#e9b92e"/>
    </g>
  </defs>
  <g fill="none" stroke="#6c9450" stroke-opacity="0.4" stroke-width="1.6" stroke-linecap="round">
    <use href="#tuft" x="30" y="40"/><use href="#tuft" x="150" y="24"/><use href="#tuft" x="238" y="84"/>
    <use href="#tuft" x="104" y="118"/><use href="#tuft" x="118" y="124"/><use href="#tuft" x="40" y="196"/>
    <use href="#tuft" x="196" y="174"/><use href="#tuft" x="256" y="226"/>
  </g>
  <use href="#daisy" x="196" y="58"/><use href="#daisy" x="56" y="150"/><use href="#daisy" x="146" y="212"/>
</svg>
