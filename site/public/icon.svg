<svg xmlns="http://www.w3.org/2000/svg" viewBox="-18 -18 36 36">
  <path d="M-14 -16 h28 v15 q0 11 -14 17 q-14 -6 -14 -17 z" fill="#c8413f" stroke="#ffd977" stroke-width="2"/>
  <path d="M-8 4 l-2 -13 l6 5 l4 -7 l4 7 l6 -5 l-2 13 z" fill="#ffd977"/>
</svg>
