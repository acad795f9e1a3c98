<svg xmlns="http://www.w3.org/2000/svg" viewBox="0 0 32 32"><rect width="32" height="32" rx="7" fill="#17695f"/><path d="M9 7h14l-7 9z" fill="#fff"/><path d="M9 25h14l-7-9z" fill="#e8ac48"/></svg>
