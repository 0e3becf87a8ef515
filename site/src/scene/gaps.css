.socket { fill: #ffffff70; stroke: #2b233899; stroke-width: 1.3; stroke-dasharray: 4 3 }
