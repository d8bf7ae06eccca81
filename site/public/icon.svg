<svg xmlns="http://www.w3.org/2000/svg" viewBox="0 0 32 32">
  <path d="M16 18C8 17 6 10 7 4c6 0 10 5 9 14Z" fill="#2f6b45"/>
  <path d="M16 18c0-8 4-12 10-12 1 6-3 11-10 12Z" fill="#4ba55a"/>
  <path d="M2 17h28l-3 4v9H5v-9Z" fill="#c9a36f"/>
</svg>
