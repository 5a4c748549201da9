.number-and-name { display: grid; grid-template-columns: 6rem 1fr; gap: 1rem }
