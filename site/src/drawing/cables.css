.cables { stroke: var(--picked); stroke-linecap: round; pointer-events: none }
circle { fill: var(--picked); fill-opacity: 0.4; stroke-dasharray: none }
