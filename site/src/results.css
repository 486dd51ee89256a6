.tabs { min-height: 2.5rem; font-size: 1rem }
.panel { margin: 0; padding: 0.75rem 0 0 }

@media print {
  .tabs { display: none }
}
