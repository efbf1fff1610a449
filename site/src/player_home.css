.row-link { font-weight: 600 }
small { display: block }
