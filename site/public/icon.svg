<svg xmlns="http://www.w3.org/2000/svg" viewBox="-110 -160 220 220">
  <circle cy="-50" r="110" fill="#f4a142"/>
  <g fill="#3b1d10" transform="translate(0 10)">
    <path d="M-5 0C-2-20-3-34-8-46L-44-78l4-3L-4-54-8-86h5L3-52 38-82l4 3L6-42C3-28 4-14 7 0Z"/>
    <path d="M-92-78q4-10 26-11 6-11 32-10 16-10 40-5 24-5 40 6 24 0 30 10 18 1 20 10-20 6-44 2-22 5-48-1-26 6-50 1-26 4-46-2Z"/>
    <path d="M-94-4H94A110 110 0 0 1-94-4Z"/>
  </g>
</svg>
