<svg xmlns="http://www.w3.org/2000/svg" viewBox="0 0 40 40" style="isolation: isolate">
  <circle cx="20" cy="13.5" r="12" fill="#ffe214"/>
  <circle cx="13" cy="26" r="12" fill="#ff54a8" style="mix-blend-mode: multiply"/>
  <circle cx="27" cy="26" r="12" fill="#1496e0" style="mix-blend-mode: multiply"/>
</svg>
