<svg xmlns="http://www.w3.org/2000/svg" viewBox="-70 -76 140 140">
  <linearGradient id="flash" x2="0" y2="1">
    <stop stop-color="#3a0620"/><stop offset=".55" stop-color="#f5205a"/><stop offset="1" stop-color="#ffb347"/>
  </linearGradient>
  <path fill="url(#flash)" d="M0 -70C30 -68 55 -34 54 4C53 36 24 52 0 59C-24 52 -53 36 -54 4C-55 -34 -30 -68 0 -70Z"/>
</svg>
