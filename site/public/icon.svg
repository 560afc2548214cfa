<svg xmlns="http://www.w3.org/2000/svg" viewBox="0 0 32 32"><rect width="32" height="32" rx="7" fill="#ffc44d"/><path d="M11 11l6-3v16M11 24h11" fill="none" stroke="#33230a" stroke-width="3.5" stroke-linecap="round" stroke-linejoin="round"/></svg>
