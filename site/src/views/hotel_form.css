details { padding-bottom: 0; border: 0; }
summary { color: var(--primary-text); font-weight: 700; }
