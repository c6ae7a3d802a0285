.guests { display: grid; grid-template-columns: 6rem minmax(0, 1fr); gap: 1rem; align-items: end }
.guests label :global(input) { width: 100%; font-size: 1.25rem; font-weight: 650 }
.guests > input { width: 100%; margin-bottom: 0.5rem }
