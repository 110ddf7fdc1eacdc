<svg xmlns="http://www.w3.org/2000/svg" viewBox="-34 -34 68 68">
  <path d="M 6 -29 A 30 30 0 1 0 27 13 A 24 24 0 0 1 6 -29 Z" fill="#ffc94d"/>
  <path d="M -29 12 H -6 L 18 -12" fill="none" stroke="#0b1029" stroke-width="14" stroke-linejoin="round"/>
  <path d="M -29 12 H -6 L 18 -12" fill="none" stroke="#ff8cc3" stroke-width="8" stroke-linecap="round" stroke-linejoin="round"/>
  <circle cx="18" cy="-12" r="9" fill="white" stroke="#0b1029" stroke-width="3"/>
</svg>
