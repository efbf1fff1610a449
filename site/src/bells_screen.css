form { max-width: none; gap: 1.5rem }
.octaves { display: grid; grid-template-columns: repeat(auto-fill, minmax(min(19rem, 100%), 1fr)); gap: 1.25rem }
.octaves .stack { --gap: 0.25rem }
.octaves .stack > button { justify-self: center; align-self: center }
