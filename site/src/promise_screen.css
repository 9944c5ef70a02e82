h1, .history { overflow-wrap: anywhere }
.facts { display: grid; grid-template-columns: repeat(auto-fit, minmax(min(17rem, 100%), 1fr)); gap: 1rem }
.card { --gap: 0.5rem }
.script { font-size: 1.0625rem; white-space: pre-line; overflow-wrap: anywhere }
