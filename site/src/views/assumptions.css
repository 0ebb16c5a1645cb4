.assumptions { display: grid; grid-template-columns: repeat(auto-fit, minmax(15rem, 1fr)); gap: 1.25rem 2.5rem }
.setting { display: grid; align-content: space-between; gap: 0.4rem; margin: 0 }
.segmented { justify-self: start }
small, .hint { font-size: 0.88rem }
.priority { min-width: 0; overflow-wrap: anywhere }
