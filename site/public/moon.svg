<svg xmlns="http://www.w3.org/2000/svg" viewBox="0 0 32 32"><rect width="32" height="32" rx="7" fill="#121829"/><path d="M15 6a7.5 7.5 0 0 0 11 11A10 10 0 1 1 15 6Z" fill="#f3cf8b"/></svg>
