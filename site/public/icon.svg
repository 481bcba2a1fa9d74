<svg xmlns="http://www.w3.org/2000/svg" viewBox="0 0 32 32"><rect width="32" height="32" rx="7" fill="#101a30"/><rect x="4" y="9" width="24" height="13" rx="3" fill="#f7c948"/><path d="M7 14h19" stroke="#101a30" stroke-width="4" stroke-dasharray="4 1"/><g fill="#fff"><circle cx="10" cy="23" r="2.5"/><circle cx="22" cy="23" r="2.5"/></g></svg>
