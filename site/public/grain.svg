<svg xmlns="http://www.w3.org/2000/svg" width="900" height="560">
  <filter id="grain" x="0" y="0" width="100%" height="100%">
    <feTurbulence type="fractalNoise" baseFrequency="0.004 0.16" numOctaves="3" stitchTiles="stitch"/>
    <feColorMatrix values="0 0 0 0 0  0 0 0 0 0.02  0 0 0 0 0.03  0.9 0 0 0 -0.28"/>
  </filter>
  <rect width="900" height="560" filter="url(#grain)"/>
  <path d="M0 70h900M0 210h900M0 350h900M0 490h900" stroke="#000" stroke-opacity=".32" stroke-width="2"/>
  <path d="M0 72h900M0 212h900M0 352h900M0 492h900" stroke="#fff" stroke-opacity=".04"/>
</svg>
