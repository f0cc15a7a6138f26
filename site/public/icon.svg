<svg xmlns="http://www.w3.org/2000/svg" viewBox="0 0 32 32">
  <rect width="32" height="32" rx="7" fill="#f8f5ef"/>
  <path d="M0 12h32v6H0z" fill="#84c99d"/>
  <path d="M2 27h4C9 27 9 5 13 5s3 15 7 15 3-5 10-5" fill="none" stroke="#26221e" stroke-width="3"/>
</svg>
