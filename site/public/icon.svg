<svg xmlns="http://www.w3.org/2000/svg" viewBox="-38 -38 70 70">
  <path d="M-16-3L-10 13M16-2L10 13M-20-20L-36-29V1L-20-8Z" fill="#8a6a50" stroke="#8a6a50" stroke-width="2"/>
  <ellipse cy="-14" rx="30" ry="16" fill="#c8372d"/>
  <path d="M-17 12H19Q12 24 0 24Q-12 24-17 12" fill="#74b543"/>
</svg>
