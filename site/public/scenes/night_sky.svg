<svg xmlns="http://www.w3.org/2000/svg" viewBox="0 0 1200 320">
  <defs>
    <linearGradient id="sky" x2="0" y2="1">
      <stop offset="0" stop-color="#0d1233"/>
      <stop offset="0.5" stop-color="#27306b"/>
      <stop offset="0.85" stop-color="#7a5a8c"/>
    </linearGradient>
    <g id="acacia">
      <path d="M-5 0C-2-20-3-34-8-46L-44-78l4-3L-4-54-8-86h5L3-52 38-82l4 3L6-42C3-28 4-14 7 0Z"/>
      <path d="M-92-78q4-10 26-11 6-11 32-10 16-10 40-5 24-5 40 6 24 0 30 10 18 1 20 10-20 6-44 2-22 5-48-1-26 6-50 1-26 4-46-2Z"/>
    </g>
  </defs>
  <rect width="1200" height="320" fill="url(#sky)"/>
  <path d="M330 300Q600 60 1100-110" fill="none" stroke="#cfc8ff" stroke-opacity=".08" stroke-width="130"/>
  <path d="M330 300Q600 60 1100-110" fill="none" stroke="#cfc8ff" stroke-opacity=".09" stroke-width="56"/>
  <path d="M483 77h0M211 184h0M811 122h0M317 23h0M136 5h0M822 140h0M592 204h0M120 56h0M1065 137h0M737 70h0M353 211h0M217 67h0M439 6h0M533 204h0M556 49h0M337 79h0M593 160h0M762 22h0M691 171h0M794 129h0M509 45h0M506 121h0M573 22h0M1121 215h0M614 1h0M597 146h0M638 217h0M1041 49h0M847 108h0M590 110h0M924 41h0M477 78h0M531 208h0M88 20h0M94 118h0M574 132h0M1094 165h0M965 179h0M702 37h0M400 17h0M845 51h0M903 70h0M376 91h0M892 191h0M656 162h0M1143 50h0M662 25h0M126 181h0M468 71h0M1192 157h0M486 31h0M678 45h0M595 117h0M52 10h0M731 178h0M169 73h0M669 4h0M661 73h0M658 39h0M840 158h0M159 75h0M392 113h0M598 34h0M512 97h0M325 84h0M1173 2h0M744 11h0M931 43h0M747 200h0M742 74h0M1170 24h0M899 53h0M868 53h0M232 15h0M127 14h0M345 152h0M306 155h0M83 139h0M1004 149h0M510 82h0M72 31h0M1083 74h0M838 166h0M410 122h0M413 61h0M898 105h0M1007 9h0M448 107h0M908 63h0M876 212h0" stroke="#dfe3ff" stroke-width="1.8" stroke-linecap="round"/>
  <path d="M441 127h0M384 8h0M75 65h0M518 62h0M1076 53h0M474 106h0M535 36h0M665 13h0M644 144h0M239 145h0M825 167h0M82 126h0M793 23h0M880 53h0M1172 42h0M689 75h0M965 204h0M645 208h0M860 135h0M440 167h0M549 86h0M803 127h0M152 219h0M573 160h0" stroke="#fff" stroke-width="3.4" stroke-linecap="round"/>
  <path d="M430 70a28 28 0 1 0 28 38 24 24 0 0 1-28-38Z" fill="#fdf3cf"/>
  <g fill="#2b2550">
    <path d="M0 250q120-30 260-12t260-6 300 6 380-14v96H0Z"/>
  </g>
  <g fill="#0a0b1c">
    <path d="M0 284q200-10 420-4t420-2 360 4v38H0Z"/>
    <use href="#acacia" transform="translate(680 284) scale(1.7 1.7)"/>
    <use href="#acacia" transform="translate(220 284) scale(-0.9 0.9)"/>
    <use href="#acacia" transform="translate(1050 284) scale(0.7 0.7)"/>
  </g>
</svg>
