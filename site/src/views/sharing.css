input { width: 100%; margin-top: 0.75rem; }
