<svg xmlns="http://www.w3.org/2000/svg" viewBox="-16 -16 32 32">
  <circle r="16" fill="#ffb454"/>
  <path d="M10 0 5 8.7H-5L-10 0-5-8.7H5Z" fill="#0a1020"/>
  <path d="M0-12 10.4 6H-10.4Z" fill="#0a1020"/>
</svg>
