.choices { display: grid; grid-template-columns: 1fr 1fr; gap: 0.75rem }
.choices button { display: grid; gap: 0.25rem; height: auto; padding: 1.25rem 0.75rem; white-space: normal; overflow-wrap: anywhere }
.choices strong { font-size: 1.125rem }
