header { display: flex; flex-wrap: wrap; align-items: center; gap: 0.5rem 1.5rem; }
input { width: 16rem; max-width: 100%; }
.panel { max-width: 46rem; }
p { margin: 0; overflow-wrap: anywhere; }
