<svg xmlns="http://www.w3.org/2000/svg" viewBox="0 0 32 32"><path d="M10 1l6 6 6-6" fill="none" stroke="#d1923a" stroke-width="2"/><rect x="1" y="7" width="30" height="24" rx="6" fill="#6b1846"/><path d="M16 27C2 18 11 8 16 15c5-7 14 3 0 12z" fill="#f3cd7a"/></svg>
