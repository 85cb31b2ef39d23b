.results { display: grid; grid-template-columns: minmax(0, 1fr); gap: 1rem }
.lead { display: grid; grid-template-columns: repeat(auto-fit, minmax(min(20rem, 100%), 1fr)); gap: 1rem }
