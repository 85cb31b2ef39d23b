<svg xmlns="http://www.w3.org/2000/svg" viewBox="0 0 32 32"><rect width="32" height="32" rx="7" fill="#1c2b4a"/><path d="M11 15v-4a5 5 0 0 1 10 0v4" fill="none" stroke="#f4b548" stroke-width="2.5"/><rect x="8" y="14" width="16" height="12" rx="2.500" fill="#f4b548"/></svg>
