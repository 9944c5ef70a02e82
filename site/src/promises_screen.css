.outlook { display: grid; gap: 0.25rem; padding-block: 0.375rem 0.5rem }
