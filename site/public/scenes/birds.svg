<svg xmlns="http://www.w3.org/2000/svg" viewBox="0 0 1200 320">
  <defs>
    <linearGradient id="sky" x2="0" y2="1">
      <stop offset="0" stop-color="#3f8f9b"/>
      <stop offset="0.5" stop-color="#b9d8cd"/>
      <stop offset="0.85" stop-color="#fbe0cc"/>
    </linearGradient>
    <g id="acacia">
      <path d="M-5 0C-2-20-3-34-8-46L-44-78l4-3L-4-54-8-86h5L3-52 38-82l4 3L6-42C3-28 4-14 7 0Z"/>
      <path d="M-92-78q4-10 26-11 6-11 32-10 16-10 40-5 24-5 40 6 24 0 30 10 18 1 20 10-20 6-44 2-22 5-48-1-26 6-50 1-26 4-46-2Z"/>
    </g>
    <g id="flamingo">
      <path d="M-26-42q8-18 26-17 12 1 14 8 0 10-16 12-12 0-24-3Z" stroke="none"/>
      <path d="M11-52q12-4 5-18t1-19q7-2 8 5" fill="none" stroke-width="3.4" stroke-linecap="round"/>
      <path d="M25-85l1 7" stroke="#3a2233" stroke-width="3" stroke-linecap="round"/>
      <path d="M-2-40V0M-4-40l-11 16 15 2" fill="none" stroke-width="1.4"/>
    </g>
  </defs>
  <rect width="1200" height="320" fill="url(#sky)"/>
  <circle cx="720" cy="150" r="52" fill="#fff6e3"/>
  <g fill="#4f8585">
    <path d="M0 190q140-50 300-14t280 6 280-4 340-24v70H0Z"/>
    <use href="#acacia" transform="translate(220 168) scale(0.45 0.45)"/>
    <use href="#acacia" transform="translate(1010 186) scale(0.5 0.5)"/>
  </g>
  <rect y="216" width="1200" height="104" fill="#8cc3bf"/>
  <path d="M660 230h120M685 244h70M120 256h160M900 270h190M380 304h330" stroke="#eaf5ee" stroke-width="3" stroke-linecap="round"/>
  <path d="M440 90q10-10 18 0 8-10 18 0M492 66q8-8 14 0 6-8 14 0M520 104q7-7 12 0 5-7 12 0" fill="none" stroke="#2c5a60" stroke-width="2.4" stroke-linecap="round"/>
  <g fill="#e4587a" stroke="#e4587a">
    <use href="#flamingo" transform="translate(450 296) scale(1.4 1.4)"/>
    <use href="#flamingo" transform="translate(560 300) scale(1.7 1.7)"/>
    <use href="#flamingo" transform="translate(680 296) scale(-1.45 1.45)"/>
    <use href="#flamingo" transform="translate(810 280) scale(-1 1)"/>
    <use href="#flamingo" transform="translate(320 272) scale(0.8 0.8)"/>
    <use href="#flamingo" transform="translate(170 284) scale(1 1)"/>
    <use href="#flamingo" transform="translate(1010 290) scale(-1.15 1.15)"/>
  </g>
</svg>
