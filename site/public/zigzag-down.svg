<svg xmlns="http://www.w3.org/2000/svg" viewBox="0 0 12 16"><path d="M10-8 2 0l8 8-8 8 8 8" fill="none" stroke="#000" stroke-width="2.4" stroke-linejoin="round"/></svg>
