<svg xmlns="http://www.w3.org/2000/svg" viewBox="-12 -12 24 24"><circle r="12" fill="#14668f"/><path fill="#fff" d="M0 -7.5C2 -4 5 -1.5 5 2A5 5 0 0 1 -5 2C-5 -1.5 -2 -4 0 -7.5Z"/></svg>
