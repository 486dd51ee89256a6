.news { display: flex; align-items: start; min-height: 2.6rem; font-size: 0.92rem; line-height: 1.3rem }
p { flex: 1; margin: 0 0.5rem 0 0 }
button { flex: none }

@media (width < 46rem) {
  .news { min-height: 6.5rem }
}
