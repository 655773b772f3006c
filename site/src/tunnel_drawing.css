.tunnel { display: block; width: 100%; height: auto }
.air { fill: #fff; opacity: 0.06 }
.wall { fill: none; stroke: #dbe4ee; stroke-width: 3; stroke-linecap: round; stroke-linejoin: round }
.faint { fill: none; stroke: #fff; opacity: 0.22 }
.solid { fill: #dbe4ee }
.stream { fill: none; stroke: #86efac; stroke-width: 2; stroke-linecap: round; stroke-dasharray: 26 10 }
.nut { fill: var(--lamp-red); fill-rule: evenodd }
.ring { fill: var(--lamp-amber); stroke: #422006; stroke-width: 1.5 }
text { font-size: 17px; font-weight: 600; text-anchor: middle }
.loose { fill: var(--lamp-red) }
.awaiting { fill: var(--lamp-amber) }
.missing { fill: #e9d5ff }
