<svg xmlns="http://www.w3.org/2000/svg" viewBox="-50 -50 100 100">
  <g transform="rotate(-50)" stroke="#8f1226" stroke-width="4" stroke-linejoin="round">
    <path d="M41-9H33C20-9 22-24 4-24H-35Q-46-24-46-13V13Q-46 24-35 24H4C22 24 20 9 33 9H41Z" fill="#e5334b"/>
    <rect x="36" y="-13" width="11" height="26" rx="3" fill="#f6c445"/>
    <circle cx="-15" r="13" fill="#fff8e6"/>
  </g>
</svg>
