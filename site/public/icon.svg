<svg xmlns="http://www.w3.org/2000/svg" viewBox="0 0 14 14" shape-rendering="crispEdges">
  <rect width="14" height="14" rx="3" fill="#ffd45e" shape-rendering="auto"/>
  <path fill="#231a2e" d="M2 8h1v4H2zM3 6h1v2H3zM4 5h1v1H4zM5 4h1v1H5zM6 3h2v1H6zM8 2h4v1H8z"/>
  <path fill="#d1343f" d="M7 7h1v1H7zM9 7h1v1H9zM11 7h1v1h-1zM8 8h1v1H8zM10 8h1v1h-1zM7 9h1v1H7zM9 9h3v3H9zM8 10h1v1H8zM7 11h1v1H7z"/>
</svg>
