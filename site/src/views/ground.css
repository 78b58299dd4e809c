.grass { fill: none; stroke: #7fb8a82b; stroke-width: 2.5; stroke-linecap: round; }
