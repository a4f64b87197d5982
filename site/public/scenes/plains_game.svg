<svg xmlns="http://www.w3.org/2000/svg" viewBox="0 0 1200 320">
  <defs>
    <linearGradient id="sky" x2="0" y2="1">
      <stop offset="0" stop-color="#d9622b"/>
      <stop offset="0.5" stop-color="#f4a142"/>
      <stop offset="0.85" stop-color="#fcd98a"/>
    </linearGradient>
    <g id="acacia">
      <path d="M-5 0C-2-20-3-34-8-46L-44-78l4-3L-4-54-8-86h5L3-52 38-82l4 3L6-42C3-28 4-14 7 0Z"/>
      <path d="M-92-78q4-10 26-11 6-11 32-10 16-10 40-5 24-5 40 6 24 0 30 10 18 1 20 10-20 6-44 2-22 5-48-1-26 6-50 1-26 4-46-2Z"/>
    </g>
    <path id="giraffe" d="M-26 0l1-26-3-14q-3-8-2-16l-3 20h-2l2-22q3-9 14-11l22-9 27-48-1-9h2l2 6 2-6h2v7l15 11q0 4-4 4l-12-3-15 52q1 10-3 16l1 28 3 20h-3l-5-22-3-24-3 24-2 22H3l1-24V-48q-10 2-19-1l-1 22 4 27h-3l-5-26V-40l-2 15-1 25Z"/>
  </defs>
  <rect width="1200" height="320" fill="url(#sky)"/>
  <circle cx="620" cy="200" r="78" fill="#fff1c4"/>
  <g fill="#d9803a">
    <path d="M0 250q120-30 260-12t260-6 300 6 380-14v96H0Z"/>
    <use href="#acacia" transform="translate(220 240) scale(0.4 0.4)"/>
    <use href="#acacia" transform="translate(900 258) scale(0.35 0.35)"/>
  </g>
  <g fill="#3b1d10">
    <path d="M0 284q200-10 420-4t420-2 360 4v38H0Z"/>
    <use href="#acacia" transform="translate(400 284) scale(1.55 1.55)"/>
    <use href="#giraffe" transform="translate(630 284) scale(-1.3 1.3)"/>
    <use href="#giraffe" transform="translate(730 284) scale(-0.85 0.85)"/>
    <use href="#acacia" transform="translate(1060 284) scale(-1.1 1.1)"/>
    <use href="#giraffe" transform="translate(110 284) scale(0.8 0.8)"/>
  </g>
</svg>
