<svg xmlns="http://www.w3.org/2000/svg" viewBox="0 0 16 12"><path d="M-8 10 0 2l8 8 8-8 8 8" fill="none" stroke="#000" stroke-width="2.4" stroke-linejoin="round"/></svg>
