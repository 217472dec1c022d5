<svg xmlns="http://www.w3.org/2000/svg" viewBox="0 0 32 32">
  <circle cx="16" cy="18" r="13" fill="#ff8c1a"/>
  <ellipse cx="21" cy="5" rx="6" ry="3" fill="#3f9142" transform="rotate(-20 21 5)"/>
</svg>
