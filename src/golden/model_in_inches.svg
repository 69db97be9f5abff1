<svg xmlns='http://www.w3.org/2000/svg' viewBox='0 -1048.606 671.743 1134.189' width='83.96784in' height='141.773655075in'>
<title>Gothic window tracery</title>
<defs>
<radialGradient id='sapphire' r='0.6'>
<stop stop-color='#5b9be8'/><stop offset='1' stop-color='#16307c'/>
</radialGradient>
<radialGradient id='ruby' r='0.6'>
<stop stop-color='#e5533f'/><stop offset='1' stop-color='#7d1224'/>
</radialGradient>
<radialGradient id='gold' r='0.6'>
<stop stop-color='#ffe590'/><stop offset='1' stop-color='#d68a17'/>
</radialGradient>
<radialGradient id='emerald' r='0.6'>
<stop stop-color='#7ad69c'/><stop offset='1' stop-color='#12654a'/>
</radialGradient>
<radialGradient id='violet' r='0.6'>
<stop stop-color='#b88be0'/><stop offset='1' stop-color='#4a2182'/>
</radialGradient>
</defs>
<rect fill='#37332f' y='-1048.606' width='671.743' height='1134.189'/>
<g class='window' transform='translate(335.871 -544.308)'>
<g class='glass'>
<path fill='url(#sapphire)' d='M250.288 544.308 L250.288 0 A490.288 490.288 0 0 0 0 -427.53 A490.288 490.288 0 0 0 -250.288 0 L-250.288 544.308'/>
<path fill='#7d1224' d='M240 544.308 L240 0 A480 480 0 0 0 0 -415.692 A480 480 0 0 0 -240 0 L-240 544.308'/>
<path fill='url(#sapphire)' d='M240 544.308 L240 92.351 A228.26 228.26 0 0 0 120 -108.602 A228.26 228.26 0 0 0 0 92.351 L0 544.308'/>
<path fill='url(#sapphire)' d='M0 544.308 L0 92.351 A228.26 228.26 0 0 0 -120 -108.602 A228.26 228.26 0 0 0 -240 92.351 L-240 544.308'/>
<path fill='url(#emerald)' d='M156.328 -217.172 A156.328 156.328 0 0 0 0 -373.5 A156.328 156.328 0 0 0 -156.328 -217.172 A156.328 156.328 0 0 0 0 -60.845 A156.328 156.328 0 0 0 156.328 -217.172 Z'/>
</g>
<g fill='none' stroke-linejoin='round'>
<g class='bars' stroke='#4a4238' stroke-width='12.346'>
<path d='M240 544.308 L240 0 A480 480 0 0 0 0 -415.692 A480 480 0 0 0 -240 0 L-240 544.308'/>
<path d='M240 544.308 L240 92.351 A228.26 228.26 0 0 0 120 -108.602 A228.26 228.26 0 0 0 0 92.351 L0 544.308'/>
<path d='M0 544.308 L0 92.351 A228.26 228.26 0 0 0 -120 -108.602 A228.26 228.26 0 0 0 -240 92.351 L-240 544.308'/>
<path d='M156.328 -217.172 A156.328 156.328 0 0 0 0 -373.5 A156.328 156.328 0 0 0 -156.328 -217.172 A156.328 156.328 0 0 0 0 -60.845 A156.328 156.328 0 0 0 156.328 -217.172 Z'/>
</g>
<g class='faces' stroke='#d9cfba' stroke-width='8.8888'>
<path d='M240 544.308 L240 0 A480 480 0 0 0 0 -415.692 A480 480 0 0 0 -240 0 L-240 544.308'/>
<path d='M240 544.308 L240 92.351 A228.26 228.26 0 0 0 120 -108.602 A228.26 228.26 0 0 0 0 92.351 L0 544.308'/>
<path d='M0 544.308 L0 92.351 A228.26 228.26 0 0 0 -120 -108.602 A228.26 228.26 0 0 0 -240 92.351 L-240 544.308'/>
<path d='M156.328 -217.172 A156.328 156.328 0 0 0 0 -373.5 A156.328 156.328 0 0 0 -156.328 -217.172 A156.328 156.328 0 0 0 0 -60.845 A156.328 156.328 0 0 0 156.328 -217.172 Z'/>
</g>
<g class='bars' stroke='#4a4238' stroke-width='20.576'>
<path d='M250.288 544.308 L250.288 0 A490.288 490.288 0 0 0 0 -427.53 A490.288 490.288 0 0 0 -250.288 0 L-250.288 544.308'/>
</g>
<g class='faces' stroke='#d9cfba' stroke-width='14.815'>
<path d='M250.288 544.308 L250.288 0 A490.288 490.288 0 0 0 0 -427.53 A490.288 490.288 0 0 0 -250.288 0 L-250.288 544.308'/>
</g>
</g>
<rect fill='#d9cfba' x='-270.864' y='544.308' width='541.728' height='20.576'/>
</g>
</svg>
