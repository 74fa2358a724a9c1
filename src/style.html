<style>
text { font: 12px Helvetica, Arial, sans-serif; fill: #4b5563 }
polyline { fill: none; stroke-linejoin: round }
.page { fill: #fff }
.heading { font-size: 20px; font-weight: bold; fill: #111827 }
.lead { font-size: 13px }
.strong { font-weight: bold; fill: #111827 }
.middle { text-anchor: middle }
.end { text-anchor: end }
.grid { stroke: #e5e7eb }
.tile { fill: #f6f7f9 }
.band { fill: #94a3b8; opacity: .4 }
.median { stroke: #64748b; stroke-dasharray: 4 3 }
.earlier { stroke: #94a3b8; opacity: .55 }
.curve { stroke: currentColor; stroke-width: 2.5 }
.small { stroke-width: 1.6 }
.floor { stroke: #111827; stroke-width: 1.8; stroke-dasharray: 1 4; stroke-linecap: round }
.pause { fill: #111827 }
.slow { color: #c81e1e }
.held_back { color: #7e22ce }
.interrupted { color: #b45309 }
.unclear { color: #57606f }
.on_pace { color: #1d4ed8 }
.ahead { color: #15803d }
.safe { color: #0f766e }
.unsafe { color: #c2410c }
.ink { fill: currentColor }
.stem { stroke: currentColor; stroke-width: 2; opacity: .35 }
.limit { stroke: #111827; stroke-dasharray: 4 3 }
.suggested { fill: #d9f2ec }
</style>
