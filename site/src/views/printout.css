section > label { font-size: 0.85rem; }
.printout { display: none; color: black; }
.masters { position: absolute; width: 0; height: 0; }
.tile { break-inside: avoid; }
.tile + .tile { break-before: page; }
.tile svg { display: block; max-width: none; }
.tile header { display: flex; justify-content: space-between; align-items: center; height: 9mm; font-size: 8pt; }
.scale { box-sizing: border-box; width: 50mm; border: 0.25mm solid; border-top: 0; text-align: center; }
.joins, .crosses { fill: none; stroke: #2a5c96; stroke-width: 0.2; }
.joins { stroke-dasharray: 0.3 1.2; }

@media print {
  .printout { display: block; }
}
