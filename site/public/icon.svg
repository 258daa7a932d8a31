<svg xmlns="http://www.w3.org/2000/svg" viewBox="0 0 16 16">
  <path fill="#17a89e" d="M0 2h7v12H0z"/>
  <path fill="#ffd966" d="M7 2h3v12H7z"/>
  <path fill="#f58a3c" d="M10 2h4v12h-4z"/>
  <path fill="#d9479b" d="M14 2h2v12h-2z"/>
</svg>
