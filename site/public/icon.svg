<svg xmlns="http://www.w3.org/2000/svg" viewBox="0 0 32 32"><rect width="32" height="32" rx="7" fill="#5d9a55"/><rect x="5" y="10" width="22" height="12" rx="6" fill="none" stroke="#c4502f" stroke-width="5"/><rect x="5" y="10" width="22" height="12" rx="6" fill="none" stroke="#fff"/></svg>
