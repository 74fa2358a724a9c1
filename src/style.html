<style>
text { font: 12px Helvetica, Arial, sans-serif; fill: #4b5563 }
polyline { fill: none; stroke-linejoin: round }
.page { fill: #fff }
.heading { font-size: 20px; font-weight: bold; fill: #111827 }
.lead { font-size: 13px }
.strong { font-weight: bold; fill: #111827 }
.middle { text-anchor: middle }
.end { text-anchor: end }
.grid { stroke: #e5e7eb }
.safe { color: #0f766e }
.unsafe { color: #c2410c }
.ink { fill: currentColor }
.stem { stroke: currentColor; stroke-width: 2; opacity: .35 }
.limit { stroke: #111827; stroke-dasharray: 4 3 }
.suggested { fill: #d9f2ec }
</style>
