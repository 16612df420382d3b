<style>
text { font-family: Helvetica, Arial, sans-serif; fill: #e9eff2 }
.page { fill: #14202a }
.heading { font-weight: bold }
.middle { text-anchor: middle }
.end { text-anchor: end }
.scale { font-size: 11px; fill: #8fa3b0 }
.grass { fill: #22643f }
.stripe { fill: #276d46 }
.grid { stroke: #fff; stroke-opacity: .07 }
.touchline { fill: none; stroke: #fff; stroke-opacity: .7; stroke-width: 2 }
.body { stroke: #fff; stroke-width: 2 }
.body.attack { fill: #2f9bf0 }
.body.defense { fill: #241a30 }
.name { font-size: 13px; font-weight: bold; text-anchor: middle; stroke: #10261a; stroke-width: 3; stroke-linejoin: round; paint-order: stroke }
.ball { fill: #fff; stroke: #111; stroke-width: 1.5 }
</style>
