<svg xmlns="http://www.w3.org/2000/svg" viewBox="0 0 32 32"><rect width="32" height="32" rx="7" fill="#f2b447"/><path d="M8 8l12 8-12 8zM21 8h4v16h-4z" fill="#241a05"/></svg>
