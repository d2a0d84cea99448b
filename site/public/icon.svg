<svg xmlns="http://www.w3.org/2000/svg" viewBox="0 0 32 32">
  <path d="M16 2 29 8.5 16 15 3 8.5Z" fill="#fff6e0"/>
  <path d="M3 8.5 16 15V30L3 23.5Z" fill="#f08a34"/>
  <path d="M29 8.5 16 15V30L29 23.5Z" fill="#62a0ae"/>
</svg>
