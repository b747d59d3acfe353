<svg xmlns="http://www.w3.org/2000/svg" viewBox="0 0 32 32"><rect width="32" height="32" rx="7" fill="#0a0f1e"/><circle cx="16" cy="16" r="10" fill="none" stroke="#f0b95e" stroke-width="2"/><circle cx="16" cy="16" r="4" fill="#f0b95e"/></svg>
