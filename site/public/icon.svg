<svg xmlns="http://www.w3.org/2000/svg" viewBox="0 0 32 32"><rect width="32" height="32" rx="7" fill="#0b1830"/><path d="M9 6h3v6H9z" fill="#8ba4c4"/><rect x="5" y="11" width="22" height="14" rx="2" fill="#ee6a2c"/><rect x="16" y="14" width="8" height="5" rx="1" fill="#ffe08a"/></svg>
