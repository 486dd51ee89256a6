.fields { display: grid; gap: 0.9rem; align-content: start }
.line { display: grid; grid-template-columns: repeat(auto-fit, minmax(8.25rem, 1fr)); gap: 0.75rem }
input, select { width: 100%; min-width: 0 }
.storage-warning { margin: 0 }
.field-error { display: block; margin-top: 0.25rem }
