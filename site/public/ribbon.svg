<svg xmlns="http://www.w3.org/2000/svg" viewBox="0 0 32 32"><rect width="32" height="32" rx="6" fill="#fbf4e2"/><path d="M10 0h12v27l-6-5-6 5z" fill="#a8202f"/></svg>
