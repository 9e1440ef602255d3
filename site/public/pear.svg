<svg xmlns="http://www.w3.org/2000/svg" viewBox="-27 -1 54 54">
  <path d="M 0 13 Q 0 5 -4 1" fill="none" stroke="#6d5136" stroke-width="3"/>
  <path d="M 1 9 C 3 0 14 -1 19 2 C 16 10 7 12 1 9" fill="#6fa843"/>
  <path d="M 0 11 C 9 11 7 22 13 29 C 22 42 12 52 0 51 C -12 52 -22 42 -13 29 C -7 22 -9 11 0 11" fill="#d9c94a"/>
</svg>
