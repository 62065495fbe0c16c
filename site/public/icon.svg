<svg xmlns="http://www.w3.org/2000/svg" viewBox="0 0 16 16"><rect width="16" height="16" rx="3" fill="#701c0b"/><path d="M2 4h4v8H2z" fill="#fff"/><path d="M6 4h4v8H6z" fill="#999"/><path d="M10 4h4v8h-4z" fill="#111"/></svg>
