<svg xmlns="http://www.w3.org/2000/svg" viewBox="-50 -50 100 100">
  <g fill="#fa705c" stroke="#9c2430" stroke-width="3">
    <circle cy="-27" r="20"/>
    <circle cy="-27" r="20" transform="rotate(72)"/>
    <circle cy="-27" r="20" transform="rotate(144)"/>
    <circle cy="-27" r="20" transform="rotate(216)"/>
    <circle cy="-27" r="20" transform="rotate(288)"/>
  </g>
  <circle r="16" fill="#ffcf45" stroke="#96590e" stroke-width="3"/>
</svg>
