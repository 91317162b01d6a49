.pie { width: var(--pie-size, 1.5rem); flex: none; }
.case { fill: #b9c2d4; }
.crust { fill: #e9b465; }
.vents { stroke: #6b3418; stroke-width: 1.3; stroke-linecap: round; }

.withheld .case, .withheld .vents { display: none; }
.withheld .crust { fill: none; stroke: var(--faint); stroke-dasharray: 2 1.5; translate: 0 3px; }
