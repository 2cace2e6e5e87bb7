<svg xmlns="http://www.w3.org/2000/svg" viewBox="-16 -16 32 32" fill="#b5483a">
  <ellipse cy="6" rx="9" ry="7"/>
  <circle cx="-11" cy="-3" r="3.8"/><circle cx="-4.3" cy="-9" r="3.8"/>
  <circle cx="4.3" cy="-9" r="3.8"/><circle cx="11" cy="-3" r="3.8"/>
</svg>
