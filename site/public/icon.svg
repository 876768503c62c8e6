<svg xmlns="http://www.w3.org/2000/svg" viewBox="0 0 32 32"><rect width="32" height="32" rx="7" fill="#0b0e22"/><circle cx="12" cy="14" r="8" fill="#5fe0e6"/><circle cx="22" cy="20" r="6" fill="#ffb45e" stroke="#0b0e22" stroke-width="2"/></svg>
