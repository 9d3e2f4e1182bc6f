<svg xmlns="http://www.w3.org/2000/svg" viewBox="0 0 32 32"><rect width="32" height="32" rx="7" fill="#9c2f3c"/><path fill="#fbf3e4" d="M13 5h6v6h-6zM5 13h6v6H5zM21 13h6v6h-6zM13 21h6v6h-6z"/><path fill="#e3a72f" d="M13 13h6v6h-6z"/></svg>
