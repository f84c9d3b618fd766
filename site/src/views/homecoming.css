.result { display: grid; gap: 0.5rem; justify-items: center; padding: 0.5rem }
.result :global(.stars) { font-size: 2.6rem }
