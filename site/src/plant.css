.plant { display: block; width: 100%; height: 100% }
.leaf { fill: hsl(var(--hue) 38% 47%) }
.leaf.shaded { fill: hsl(var(--hue) 40% 33%) }
.outlined { stroke: hsl(var(--hue) 45% 78%); stroke-width: .7 }
.tuft { stroke: hsl(var(--hue) 42% 42%); stroke-width: 4; stroke-dasharray: .1 4.5; stroke-linecap: round }
.stem, .vein, .stalk { fill: none; stroke-linecap: round }
.stem { stroke: hsl(var(--hue) 35% 36%); stroke-width: 1.5 }
.vein { stroke: hsl(var(--hue) 55% 85%); stroke-width: .7 }
.stalk { stroke: #a8703f; stroke-width: .9 }
.capsule { fill: #d9a03c }
.soil { fill: #6b5340 }
