# tracery

Draws a row of Gothic windows as an SVG.
