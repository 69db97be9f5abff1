<svg xmlns='http://www.w3.org/2000/svg' viewBox='0 -91.6361 75.52 98.8094' width='75.52in' height='98.80942426in'>
<title>Gothic window cutting drawing</title>
<g class='window' transform='translate(26.84 -52.8231)' fill='none' stroke='#000000' stroke-width='0.003937' stroke-linejoin='round'>
<path class='hole' d='M12.572 -13.3796 A12.572 12.572 0 0 0 0 -25.9516 A12.572 12.572 0 0 0 -12.572 -13.3796 A12.572 12.572 0 0 0 0 -0.8075 A12.572 12.572 0 0 0 12.572 -13.3796 Z'/>
<path class='hole' d='M-1 52.8231 L-1 11.5727 A15.1515 15.1515 0 0 0 -9 -1.7848 A15.1515 15.1515 0 0 0 -17 11.5727 L-17 52.8231 L-1 52.8231 Z'/>
<path class='hole' d='M1 52.8231 L17 52.8231 L17 11.5727 A15.1515 15.1515 0 0 0 9 -1.7848 A15.1515 15.1515 0 0 0 1 11.5727 L1 52.8231 Z'/>
<path class='edge' d='M-21.3333 0 L-21.3333 52.8231 L-23 52.8231 L-23 56.1564 L23 56.1564 L23 52.8231 L21.3333 52.8231 L21.3333 0 A39.3333 39.3333 0 0 0 0.7965 -34.5515 A1.6667 1.6667 0 0 0 -0.7965 -34.5515 A39.3333 39.3333 0 0 0 -21.3333 0 Z'/>
</g>
<g class='window' transform='translate(62.68 -13.0718)' fill='none' stroke='#000000' stroke-width='0.003937' stroke-linejoin='round'>
<path class='edge' d='M-7.3333 0 L-7.3333 13.0718 L-9 13.0718 L-9 16.4051 L9 16.4051 L9 13.0718 L7.3333 13.0718 L7.3333 0 A11.3333 11.3333 0 0 0 0.6897 -10.3175 A1.6667 1.6667 0 0 0 -0.6897 -10.3175 A11.3333 11.3333 0 0 0 -7.3333 0 Z'/>
</g>
<g class='numbers' fill='#0000ff' font-family='sans-serif' text-anchor='middle'>
<g transform='translate(26.84 -52.8231)'>
<text x='0' y='-8.2208' font-size='14.7393'>1</text>
<text x='-9' y='48.1058' font-size='9.3791'>2</text>
<text x='9' y='48.1058' font-size='9.3791'>3</text>
</g>
<g transform='translate(62.68 -13.0718)'>
</g>
</g>
</svg>
