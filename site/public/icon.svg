<svg xmlns="http://www.w3.org/2000/svg" viewBox="-16 -16 32 32"><path d="M0-12a5 5 0 0 1 8.5 3.5a5 5 0 0 1 3.5 8.5a5 5 0 0 1-3.5 8.5a5 5 0 0 1-8.5 3.5a5 5 0 0 1-8.5-3.5a5 5 0 0 1-3.5-8.5a5 5 0 0 1 3.5-8.5a5 5 0 0 1 8.5-3.5z" fill="#f9b4cb" stroke="#3b2b3a" stroke-width="2"/></svg>
