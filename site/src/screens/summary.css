.title { font-size: 1.875rem; font-weight: 800; line-height: 1.1; overflow-wrap: anywhere; }
