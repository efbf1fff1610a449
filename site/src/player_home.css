.row-link { font-weight: 600 }
small { display: block }
.stats { grid-template-columns: repeat(3, minmax(0, 1fr)); margin-block: 1.5rem 2rem }
