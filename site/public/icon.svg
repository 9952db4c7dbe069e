<svg xmlns="http://www.w3.org/2000/svg" viewBox="0 0 32 32"><rect width="32" height="32" rx="6" fill="#13222e"/><path d="M14 4h4v6h8v5h-8v3h4v10H10V18h4v-3H6v-5h8z" fill="#4cc9b8"/></svg>
