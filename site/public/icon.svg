<svg xmlns="http://www.w3.org/2000/svg" viewBox="-30 -58 60 60">
  <path fill="#ffd23f" d="M-10-56h20l8 10L0-26-18-46Z"/>
  <path fill="#d6553a" d="M-27-37h54l-8 28h-38Z"/>
  <g fill="#2a2230" stroke="#d9d2dc" stroke-width="3">
    <circle cx="-13" cy="-8" r="7"/>
    <circle cx="13" cy="-8" r="7"/>
  </g>
</svg>
