<svg xmlns="http://www.w3.org/2000/svg" viewBox="0 0 1200 320">
  <defs>
    <linearGradient id="sky" x2="0" y2="1">
      <stop offset="0" stop-color="#5d87a8"/>
      <stop offset="0.5" stop-color="#bcc7c0"/>
      <stop offset="0.85" stop-color="#f5dba4"/>
    </linearGradient>
    <g id="acacia">
      <path d="M-5 0C-2-20-3-34-8-46L-44-78l4-3L-4-54-8-86h5L3-52 38-82l4 3L6-42C3-28 4-14 7 0Z"/>
      <path d="M-92-78q4-10 26-11 6-11 32-10 16-10 40-5 24-5 40 6 24 0 30 10 18 1 20 10-20 6-44 2-22 5-48-1-26 6-50 1-26 4-46-2Z"/>
    </g>
    <path id="elephant" d="M-46 0l1-22q-5-12-4-24l-4 18h-2l3-24q6-18 28-18 14 2 26-1 10-2 18 0 10-7 22-2 10 5 13 20l2 12q5 4 12 3-5 5-12 2 2 14 0 24 0 5 5 5l-1 4q-10 0-11-9 1-12-4-22-2-4-6-2-6 2-12-1l-1 15 5 22H20l-5-20-3 20H1l-1-26q-12 3-22 0l1 26h-11l-2-18-2 18Z"/>
  </defs>
  <rect width="1200" height="320" fill="url(#sky)"/>
  <path d="M130 262Q380 200 520 78l50-10 60 4 50 8q90 80 170 96l40-14q90 70 260 100Z" fill="#7d8ba3"/>
  <path d="M482 109l38-31 50-10 60 4 50 8 32 27-36-8-14 16-26-16-24 20-22-20-30 16-14-16Z" fill="#f7f4ee"/>
  <g fill="#b3a277">
    <path d="M0 256q300-14 600-4t600-6v74H0Z"/>
  </g>
  <g fill="#2f2a22">
    <path d="M0 284q200-10 420-4t420-2 360 4v38H0Z"/>
    <use href="#elephant" transform="translate(700 283) scale(1.4 1.4)"/>
    <use href="#elephant" transform="translate(570 284) scale(0.7 0.7)"/>
    <use href="#elephant" transform="translate(440 283) scale(1.15 1.15)"/>
    <use href="#acacia" transform="translate(990 284) scale(1.45 1.45)"/>
    <use href="#acacia" transform="translate(160 284) scale(-1.1 1.1)"/>
  </g>
</svg>
