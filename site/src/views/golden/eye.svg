<svg xmlns="http://www.w3.org/2000/svg" width="480mm" height="360mm" viewBox="-30 -30 480 360">
<g id="cut" fill="none" stroke="black" stroke-width="0.2">
<path id="edge" d="M-30 -30H450V330H-30Z"/>
<path id="marks" d="M-15 -19L-11 -15L-15 -11L-19 -15ZM435 -19L439 -15L435 -11L431 -15ZM-15 311L-11 315L-15 319L-19 315ZM315 311L319 315L315 319L311 315Z"/>
<path d="M100 100L140 100L140 140L100 140ZM110 130L130 130L130 110L110 110Z"><desc>Eye, Black</desc></path>
</g>
<g id="notes" fill="#2a5c96" font-family="sans-serif" text-anchor="middle" dominant-baseline="central">
<path d="M0 0H420V300H0Z" fill="none" stroke="#2a5c96" stroke-width="0.2" stroke-dasharray="2 2"/>
<path d="M0 315v3h100v-3" fill="none" stroke="#2a5c96" stroke-width="0.2"/>
<text x="210" y="-15" font-size="7">Stencil 2 of 2 · Black</text><text x="50" y="315" font-size="4">100 mm</text><text x="106.667" y="106.667" font-size="4.714">1</text>
</g>
</svg>