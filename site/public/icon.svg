<svg xmlns="http://www.w3.org/2000/svg" viewBox="0 0 32 32">
  <rect x="1" y="1" width="30" height="30" rx="4" fill="#c79a5e"/>
  <path d="M2 3Q5 15 16 18Q27 15 30 3Q29 1 27 1H5Q3 1 2 3Z" fill="#e2bf8c"/>
  <circle cx="16" cy="17" r="6" fill="#b93f41"/>
</svg>
