<svg xmlns="http://www.w3.org/2000/svg" viewBox="-22 -36 44 44">
  <path d="M-18-14V-33L-4-23ZM18-14V-33L4-23Z" fill="#f78f2e"/>
  <ellipse cy="-10" rx="20" ry="16" fill="#ffa238"/>
  <path d="M-8-13v2M8-13v2M0-4v0" stroke="#2b2233" stroke-width="5" stroke-linecap="round"/>
</svg>
