<svg xmlns='http://www.w3.org/2000/svg' viewBox='0 -2332.903 1426.002 2554.238'>
<title>Gothic window tracery</title>
<defs>
<radialGradient id='sapphire' r='0.6'>
<stop stop-color='#5b9be8'/><stop offset='1' stop-color='#16307c'/>
</radialGradient>
<radialGradient id='ruby' r='0.6'>
<stop stop-color='#e5533f'/><stop offset='1' stop-color='#7d1224'/>
</radialGradient>
<radialGradient id='gold' r='0.6'>
<stop stop-color='#ffe590'/><stop offset='1' stop-color='#d68a17'/>
</radialGradient>
<radialGradient id='emerald' r='0.6'>
<stop stop-color='#7ad69c'/><stop offset='1' stop-color='#12654a'/>
</radialGradient>
<radialGradient id='violet' r='0.6'>
<stop stop-color='#b88be0'/><stop offset='1' stop-color='#4a2182'/>
</radialGradient>
</defs>
<rect fill='#37332f' y='-2332.903' width='1426.002' height='2554.238'/>
<g class='window' transform='translate(713.001 -1320.577)'>
<g class='glass'>
<path fill='url(#sapphire)' d='M491.667 1320.577 L491.667 0 A941.667 941.667 0 0 0 0 -827.186 A941.667 941.667 0 0 0 -491.667 0 L-491.667 1320.577'/>
<path fill='#7d1224' d='M450 1320.577 L450 0 A900 900 0 0 0 0 -779.423 A900 900 0 0 0 -450 0 L-450 1320.577'/>
<path fill='url(#sapphire)' d='M450 1320.577 L450 289.319 A403.788 403.788 0 0 0 225 -72.73 A403.788 403.788 0 0 0 0 289.319 L0 1320.577'/>
<path fill='#7d1224' d='M425 1320.577 L425 289.319 A378.788 378.788 0 0 0 225 -44.62 A378.788 378.788 0 0 0 25 289.319 L25 1320.577'/>
<path fill='url(#sapphire)' d='M425 1320.577 L425 289.319 A180.045 180.045 0 0 0 319.702 125.523 A180.045 180.045 0 0 0 225 -44.62 A180.045 180.045 0 0 0 130.298 125.523 A180.045 180.045 0 0 0 25 289.319 L25 1320.577'/>
<path fill='url(#sapphire)' d='M0 1320.577 L0 289.319 A403.788 403.788 0 0 0 -225 -72.73 A403.788 403.788 0 0 0 -450 289.319 L-450 1320.577'/>
<path fill='#7d1224' d='M-25 1320.577 L-25 289.319 A378.788 378.788 0 0 0 -225 -44.62 A378.788 378.788 0 0 0 -425 289.319 L-425 1320.577'/>
<path fill='url(#sapphire)' d='M-25 1320.577 L-25 289.319 A180.045 180.045 0 0 0 -130.298 125.523 A180.045 180.045 0 0 0 -225 -44.62 A180.045 180.045 0 0 0 -319.702 125.523 A180.045 180.045 0 0 0 -425 289.319 L-425 1320.577'/>
<path fill='url(#emerald)' d='M339.301 -334.49 A339.301 339.301 0 0 0 0 -673.791 A339.301 339.301 0 0 0 -339.301 -334.49 A339.301 339.301 0 0 0 0 4.812 A339.301 339.301 0 0 0 339.301 -334.49 Z'/>
</g>
<g fill='none' stroke-linejoin='round'>
<g class='bars' stroke='#4a4238' stroke-width='50.0002'>
<path d='M425 1320.577 L425 289.319 A378.788 378.788 0 0 0 225 -44.62 A378.788 378.788 0 0 0 25 289.319 L25 1320.577'/>
<path d='M425 1320.577 L425 289.319 A180.045 180.045 0 0 0 319.702 125.523 A180.045 180.045 0 0 0 225 -44.62 A180.045 180.045 0 0 0 130.298 125.523 A180.045 180.045 0 0 0 25 289.319 L25 1320.577'/>
<path d='M-25 1320.577 L-25 289.319 A378.788 378.788 0 0 0 -225 -44.62 A378.788 378.788 0 0 0 -425 289.319 L-425 1320.577'/>
<path d='M-25 1320.577 L-25 289.319 A180.045 180.045 0 0 0 -130.298 125.523 A180.045 180.045 0 0 0 -225 -44.62 A180.045 180.045 0 0 0 -319.702 125.523 A180.045 180.045 0 0 0 -425 289.319 L-425 1320.577'/>
</g>
<g class='faces' stroke='#d9cfba' stroke-width='36'>
<path d='M425 1320.577 L425 289.319 A378.788 378.788 0 0 0 225 -44.62 A378.788 378.788 0 0 0 25 289.319 L25 1320.577'/>
<path d='M425 1320.577 L425 289.319 A180.045 180.045 0 0 0 319.702 125.523 A180.045 180.045 0 0 0 225 -44.62 A180.045 180.045 0 0 0 130.298 125.523 A180.045 180.045 0 0 0 25 289.319 L25 1320.577'/>
<path d='M-25 1320.577 L-25 289.319 A378.788 378.788 0 0 0 -225 -44.62 A378.788 378.788 0 0 0 -425 289.319 L-425 1320.577'/>
<path d='M-25 1320.577 L-25 289.319 A180.045 180.045 0 0 0 -130.298 125.523 A180.045 180.045 0 0 0 -225 -44.62 A180.045 180.045 0 0 0 -319.702 125.523 A180.045 180.045 0 0 0 -425 289.319 L-425 1320.577'/>
</g>
<g class='bars' stroke='#4a4238' stroke-width='50.0004'>
<path d='M450 1320.577 L450 0 A900 900 0 0 0 0 -779.423 A900 900 0 0 0 -450 0 L-450 1320.577'/>
<path d='M450 1320.577 L450 289.319 A403.788 403.788 0 0 0 225 -72.73 A403.788 403.788 0 0 0 0 289.319 L0 1320.577'/>
<path d='M0 1320.577 L0 289.319 A403.788 403.788 0 0 0 -225 -72.73 A403.788 403.788 0 0 0 -450 289.319 L-450 1320.577'/>
<path d='M339.301 -334.49 A339.301 339.301 0 0 0 0 -673.791 A339.301 339.301 0 0 0 -339.301 -334.49 A339.301 339.301 0 0 0 0 4.812 A339.301 339.301 0 0 0 339.301 -334.49 Z'/>
</g>
<g class='faces' stroke='#d9cfba' stroke-width='36'>
<path d='M450 1320.577 L450 0 A900 900 0 0 0 0 -779.423 A900 900 0 0 0 -450 0 L-450 1320.577'/>
<path d='M450 1320.577 L450 289.319 A403.788 403.788 0 0 0 225 -72.73 A403.788 403.788 0 0 0 0 289.319 L0 1320.577'/>
<path d='M0 1320.577 L0 289.319 A403.788 403.788 0 0 0 -225 -72.73 A403.788 403.788 0 0 0 -450 289.319 L-450 1320.577'/>
<path d='M339.301 -334.49 A339.301 339.301 0 0 0 0 -673.791 A339.301 339.301 0 0 0 -339.301 -334.49 A339.301 339.301 0 0 0 0 4.812 A339.301 339.301 0 0 0 339.301 -334.49 Z'/>
</g>
<g class='bars' stroke='#4a4238' stroke-width='83.334'>
<path d='M491.667 1320.577 L491.667 0 A941.667 941.667 0 0 0 0 -827.186 A941.667 941.667 0 0 0 -491.667 0 L-491.667 1320.577'/>
</g>
<g class='faces' stroke='#d9cfba' stroke-width='60'>
<path d='M491.667 1320.577 L491.667 0 A941.667 941.667 0 0 0 0 -827.186 A941.667 941.667 0 0 0 -491.667 0 L-491.667 1320.577'/>
</g>
</g>
<rect fill='#d9cfba' x='-575.001' y='1320.577' width='1150.002' height='83.334'/>
</g>
</svg>
