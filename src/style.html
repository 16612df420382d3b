<style>
text { font-family: Helvetica, Arial, sans-serif; fill: #e9eff2 }
.page { fill: #14202a }
.heading { font-weight: bold }
.middle { text-anchor: middle }
.end { text-anchor: end }
.scale { font-size: 11px; fill: #8fa3b0 }
.grass { fill: #22643f }
.stripe { fill: #276d46 }
.grid { stroke: #fff; stroke-opacity: .07 }
.touchline { fill: none; stroke: #fff; stroke-opacity: .7; stroke-width: 2 }
.body { stroke: #fff; stroke-width: 2 }
.body.attack { fill: #2f9bf0 }
.body.defense { fill: #241a30 }
.name { font-size: 13px; font-weight: bold; text-anchor: middle; stroke: #10261a; stroke-width: 3; stroke-linejoin: round; paint-order: stroke }
.ball { fill: #fff; stroke: #111; stroke-width: 1.5 }
.attack { color: #8fd0ff }
.defense { color: #f0ccff }
.safe { color: #fff }
.risky { color: #ff6257 }
.unreachable { color: #ffc53d }
.origin { fill: none; stroke: currentColor; stroke-opacity: .6; stroke-width: 1.5 }
.run { fill: none; stroke: currentColor; stroke-width: 2; stroke-dasharray: 6 5; stroke-linejoin: round }
.mark { fill: none; stroke: currentColor; stroke-width: 3; stroke-dasharray: 0 6; stroke-linecap: round; stroke-linejoin: round }
.press { fill: none; stroke: currentColor; stroke-width: 2; stroke-dasharray: 12 4 2 4; stroke-linejoin: round }
.pass { fill: none; stroke: currentColor; stroke-width: 2.5 }
.risky .pass { stroke-width: 4 }
.unreachable .pass { stroke-dasharray: 12 5 }
.glow { fill: none; stroke: currentColor; stroke-opacity: .33; stroke-width: 18; stroke-linecap: round }
.gap { fill: none; stroke: currentColor; stroke-width: 2; stroke-dasharray: 0 5; stroke-linecap: round }
.cross { stroke: #fff; stroke-width: 3; stroke-linecap: round }
.solid { fill: currentColor }
.badge { font-size: 12px; font-weight: bold; text-anchor: middle; fill: #14202a }
.cover { fill: currentColor; fill-opacity: .22; stroke: currentColor; stroke-width: 1.5 }
.ghost { fill: #241a30; fill-opacity: .55; stroke: currentColor; stroke-width: 2; stroke-dasharray: 4 3 }
.note { font-size: 13px }
.strong { font-weight: bold; fill: currentColor }
.tick { stroke: #fff; stroke-opacity: .12 }
.running.attack { fill: #2f9bf0 }
.running.defense { fill: #71628a }
.chasing.mark { fill: #f0ccff; stroke: #14202a; stroke-width: 1; stroke-dasharray: none }
.chasing.press { fill: #f08ad2; stroke: #14202a; stroke-width: 1; stroke-dasharray: none }
.label { font-size: 11px; fill: #14202a }
.holding { fill: #fff }
.playhead { stroke: #c8f169; stroke-width: 2 }
</style>
