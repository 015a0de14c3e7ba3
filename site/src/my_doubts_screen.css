article { display: grid; gap: 0.6rem; overflow-wrap: anywhere }
h2 { margin: 0 }
