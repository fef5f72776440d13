<svg xmlns="http://www.w3.org/2000/svg" viewBox="0 0 32 32">
  <rect width="32" height="32" rx="7" fill="#1a5458"/>
  <g fill="none" stroke-width="3.5" stroke-linecap="round">
    <path d="M8 9l16-3M8 15l16-3" stroke="#ef5640"/>
    <path d="M8 19l16 2M8 25l16 2" stroke="#ecb93f"/>
  </g>
</svg>
