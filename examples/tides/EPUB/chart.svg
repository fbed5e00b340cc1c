<svg xmlns="http://www.w3.org/2000/svg" viewBox="0 0 12 4"><path d="M0 2Q3 -2 6 2T12 2"/></svg>
