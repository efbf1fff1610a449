.workbench { display: grid; grid-template-columns: minmax(0, 1fr); gap: 2.5rem 3.5rem; align-items: start; margin-top: 2.5rem }
@media screen and (width >= 60rem) { .workbench { grid-template-columns: minmax(0, 2fr) minmax(0, 1fr) } }
