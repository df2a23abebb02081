.description { max-width: 46rem; white-space: pre-line; overflow-wrap: anywhere }

.passengers { display: grid; grid-template-columns: repeat(auto-fill, minmax(11rem, 1fr)); gap: 0.6rem 1rem; padding: 0; list-style: none }
.passengers li { display: flex; gap: 0.6rem; align-items: center; overflow-wrap: anywhere }
