svg { display: block; width: 100%; height: clamp(11rem, 24vw, 24rem) }

.sun { fill: light-dark(#f7c873, #e8e4d0) }
.far { fill: light-dark(#9db3b0, #2c414b) }
.near { fill: light-dark(#4d7860, #1f3a35) }
.snow, .wall { fill: light-dark(#fffdf7, #b9c4c6) }
.roof, .hull { fill: light-dark(#26343a, #0a1114) }
.window { fill: light-dark(#26343a, #ffd27a) }
.funnel { fill: #c8402f }
.sea { fill: light-dark(#17707c, #123b47) }
.ripple { fill: none; stroke: #ffffff55; stroke-width: 2.5; stroke-linecap: round }
.portholes { stroke: #26343a; stroke-width: 3.5; stroke-dasharray: 4 4 }

@media (prefers-reduced-motion: no-preference) {
  .ferry { animation: cross 40s ease-out both }
}

@keyframes cross {
  from { translate: -50px 0 }
  to { translate: 170px 0 }
}
