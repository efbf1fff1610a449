.row-link { font-weight: 600 }
small { display: block }
.stats { margin-block: 1.5rem 2rem }
