<svg xmlns="http://www.w3.org/2000/svg" viewBox="0 0 28 28">
  <rect width="28" height="28" rx="6" fill="#1e2a3b"/>
  <path d="M5 6h5v4H5z" fill="#fbd268"/>
  <path d="M12 6h11v10h-7v-4h-4z" fill="#8cc4f4"/>
  <path d="M5 12h5v2h4v2H5z" fill="#eef2f7"/>
  <path d="M5 18h4v4H5zM11 18h4v4h-4zM17 18h6v4h-6z" fill="#8fdcae"/>
</svg>
