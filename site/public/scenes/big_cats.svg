<svg xmlns="http://www.w3.org/2000/svg" viewBox="0 0 1200 320">
  <defs>
    <linearGradient id="sky" x2="0" y2="1">
      <stop offset="0" stop-color="#7a2438"/>
      <stop offset="0.5" stop-color="#d4543a"/>
      <stop offset="0.85" stop-color="#f7b05b"/>
    </linearGradient>
    <g id="acacia">
      <path d="M-5 0C-2-20-3-34-8-46L-44-78l4-3L-4-54-8-86h5L3-52 38-82l4 3L6-42C3-28 4-14 7 0Z"/>
      <path d="M-92-78q4-10 26-11 6-11 32-10 16-10 40-5 24-5 40 6 24 0 30 10 18 1 20 10-20 6-44 2-22 5-48-1-26 6-50 1-26 4-46-2Z"/>
    </g>
    <path id="lion" d="M-46 0l-1-18 4-8q-3-8-2-16-8 4-10 16-1 8-8 10l-4-3 4-4q4 0 5-6 3-16 16-21 8-5 20-3l22 1q4-12 16-17 10-6 22-3l4-2 2 6 5 6 9 7-1 6-4 1v3l-8 1q0 12-8 18l-4 6v16l5 2v2H26l-2-20-5 2-3 14 4 2v2H9l1-24q-18 0-32-6l-3 10 1 16 5 2v2h-11l-3-18 1-4-8 6v12l4 2v2Z"/>
  </defs>
  <rect width="1200" height="320" fill="url(#sky)"/>
  <circle cx="590" cy="150" r="84" fill="#ffdf9e"/>
  <g fill="#a8442f">
    <path d="M0 250q120-30 260-12t260-6 300 6 380-14v96H0Z"/>
    <use href="#acacia" transform="translate(860 254) scale(0.5 0.5)"/>
    <use href="#acacia" transform="translate(300 246) scale(0.4 0.4)"/>
  </g>
  <g fill="#2e1214">
    <path d="M0 284q200-10 420-4t420-2 360 4v38H0Z"/>
    <path d="M370 290q10-34 50-40 14-30 60-34l40-10h150l34 4-12 18-30 14q40 6 56 48Z"/>
    <use href="#lion" transform="translate(590 207) scale(1.35 1.35)"/>
    <use href="#acacia" transform="translate(1020 284) scale(1.4 1.4)"/>
    <use href="#acacia" transform="translate(130 284) scale(-1 1)"/>
  </g>
</svg>
