.facts { display: grid; grid-template-columns: repeat(auto-fit, minmax(min(14rem, 100%), 1fr)); gap: 1rem; align-items: start }
.notation { font-family: ui-monospace, Menlo, Consolas, monospace; min-height: 5.5rem; line-height: 1.6 }
.keyboard { display: grid; grid-template-columns: repeat(auto-fit, minmax(min(16rem, 100%), 1fr)); row-gap: 0.5rem; margin-block: 0.75rem }
.help { display: block; margin-top: 0.35rem }
.lengths { margin-top: 0.75rem }
