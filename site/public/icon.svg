<svg xmlns="http://www.w3.org/2000/svg" viewBox="0 0 32 32">
  <path d="M16 26L1 19A16.5 16.5 0 0 1 31 19Z" fill="#0b6b68"/>
  <path d="M16 26L4 14.5L9 11ZM16 26L13.5 9.7H18.5ZM16 26L23 11L28 14.5Z" fill="#e9b43a"/>
  <circle cx="16" cy="25" r="4" fill="#1f56c4"/>
</svg>
