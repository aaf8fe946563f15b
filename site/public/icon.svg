<svg xmlns="http://www.w3.org/2000/svg" viewBox="0 0 32 32">
  <circle cx="16" cy="9" r="5.5" fill="#f2bd62"/>
  <ellipse cx="16" cy="17" rx="13" ry="7" fill="#dc9433"/>
  <path d="M4 19h24l-4 10H8z" fill="#a5560f"/>
</svg>
