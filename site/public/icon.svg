<svg xmlns="http://www.w3.org/2000/svg" viewBox="-16 -16 32 32">
  <g transform="rotate(-20)" fill="none" stroke="#f0b95b" stroke-width="2.5">
    <ellipse rx="14.5" ry="4.5"/>
    <circle r="9.5" fill="#58a957" stroke="none"/>
    <path d="M-14.5 0a14.5 4.5 0 0 0 29 0"/>
  </g>
</svg>
