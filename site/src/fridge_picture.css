.fridge { display: block; overflow: visible; stroke-linecap: round; stroke-linejoin: round }

.pip { --paint: #f6d776 }
.duchess { --paint: #e98a80 }
.boreal { --paint: #f3f6f8 }
.thrift { --paint: #e9dfc8 }
.fjord { --paint: #a3d9c9 }
.sorbet { --paint: #f5bfd0 }
.glacier { --paint: #bcd3e6 }
.mammoth { --paint: #9aa5b1 }

.shadow { fill: #0003 }
.cabinet { fill: var(--paint); stroke: #33414d; stroke-width: 1.4 }
.inside { fill: #fff3b8; filter: drop-shadow(0 0 5px #ffe066) }
.seam { fill: none; stroke: #33414d; stroke-width: 1.1 }
.handles { fill: none; stroke: #33414d; stroke-width: 2.4 }

.lamp { fill: #33414d }
.idle .lamp { fill: #2f9e6b }
.compressor .lamp { fill: #0a8fd8 }
.heater .lamp { fill: #f2600c }
.heater .cabinet { filter: drop-shadow(0 0 6px var(--heater)) }

.hum, .steam { fill: none; stroke-width: 1.8 }
.hum { stroke: var(--compressor) }
.steam { stroke: var(--heater) }
