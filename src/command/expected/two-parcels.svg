<svg xmlns="http://www.w3.org/2000/svg" width="892" height="900" viewBox="0 0 892 900" font-family="sans-serif" font-size="13">
<rect width="892" height="900" fill="white"/>
<g transform="translate(24 0)"><text y="32" font-size="16" font-weight="bold">Shortfall: where to fertilize</text>
<g transform="translate(0 44)">
<g transform="scale(5.591397849462366)" shape-rendering="crispEdges"><path fill="#fec44f" d="M0 0H1v1H0zM1 1H2v1H1zM92 1H93v1H92zM1 2H2v1H1z"/>
<path fill="#fee391" d="M1 0H3v1H1zM91 0H93v1H91zM91 1H92v1H91zM91 2H92v1H91z"/>
<path fill="#b5b5b5" d="M3 0H90v1H3zM3 1H90v1H3zM3 2H90v1H3z"/>
<path fill="#cfe8ef" d="M90 0H91v1H90zM2 1H3v1H2zM90 1H91v1H90zM2 2H3v1H2zM90 2H91v1H90z"/>
<path fill="#fe9929" d="M0 1H1v1H0zM92 2H93v1H92z"/>
<path fill="#993404" d="M0 2H1v1H0z"/>
</g>
<rect width="520" height="16.774193548387096" fill="none" stroke="#888"/>
<circle cx="2.8" cy="14.0" r="1.04722" fill="black" stroke="white" stroke-width="0.349075"><title>A: 112</title></circle>
<circle cx="14.0" cy="14.0" r="1.04722" fill="black" stroke="white" stroke-width="0.349075"><title>B: 171</title></circle>
<circle cx="2.8" cy="2.8" r="1.04722" fill="black" stroke="white" stroke-width="0.349075"><title>C: 139</title></circle>
<circle cx="506.0" cy="14.0" r="1.04722" fill="black" stroke="white" stroke-width="0.349075"><title>D: 163</title></circle>
<circle cx="517.2" cy="14.0" r="1.04722" fill="black" stroke="white" stroke-width="0.349075"><title>E: 128</title></circle>
<circle cx="517.2" cy="2.8" r="1.04722" fill="black" stroke="white" stroke-width="0.349075"><title>F: 147</title></circle>

<g transform="translate(544 0)"><rect y="0" width="18" height="18" fill="#cfe8ef" stroke="#888"/>
<text x="26" y="14">none: at least 150</text>
<rect y="24" width="18" height="18" fill="#fee391" stroke="#888"/>
<text x="26" y="38">0 to 7.6</text>
<rect y="48" width="18" height="18" fill="#fec44f" stroke="#888"/>
<text x="26" y="62">7.6 to 15.2</text>
<rect y="72" width="18" height="18" fill="#fe9929" stroke="#888"/>
<text x="26" y="86">15.2 to 22.8</text>
<rect y="96" width="18" height="18" fill="#d95f0e" stroke="#888"/>
<text x="26" y="110">22.8 to 30.4</text>
<rect y="120" width="18" height="18" fill="#993404" stroke="#888"/>
<text x="26" y="134">30.4 to 38</text>
<rect y="144" width="18" height="18" fill="#b5b5b5" stroke="#888"/>
<text x="26" y="158">unsupported: too few samples nearby</text>
<rect y="168" width="18" height="18" fill="#ffffff" stroke="#888"/>
<text x="26" y="182">unsupported: outside the sampled area</text>
<circle cx="9" cy="201" r="3"/><text x="26" y="206">sample</text></g>
</g></g><g transform="translate(24 284)"><text y="32" font-size="16" font-weight="bold">Estimate</text>
<g transform="translate(0 44)">
<g transform="scale(5.591397849462366)" shape-rendering="crispEdges"><path fill="#6fbf73" d="M0 0H3v1H0zM92 0H93v1H92zM1 1H2v1H1zM91 1H93v1H91zM1 2H2v1H1zM91 2H92v1H91z"/>
<path fill="#b5b5b5" d="M3 0H90v1H3zM3 1H90v1H3zM3 2H90v1H3z"/>
<path fill="#31934f" d="M90 0H92v1H90zM2 1H3v1H2zM90 1H91v1H90z"/>
<path fill="#b2df9b" d="M0 1H1v1H0zM92 2H93v1H92z"/>
<path fill="#e5f5c9" d="M0 2H1v1H0z"/>
<path fill="#00602f" d="M2 2H3v1H2zM90 2H91v1H90z"/>
</g>
<rect width="520" height="16.774193548387096" fill="none" stroke="#888"/>
<circle cx="2.8" cy="14.0" r="1.04722" fill="black" stroke="white" stroke-width="0.349075"><title>A: 112</title></circle>
<circle cx="14.0" cy="14.0" r="1.04722" fill="black" stroke="white" stroke-width="0.349075"><title>B: 171</title></circle>
<circle cx="2.8" cy="2.8" r="1.04722" fill="black" stroke="white" stroke-width="0.349075"><title>C: 139</title></circle>
<circle cx="506.0" cy="14.0" r="1.04722" fill="black" stroke="white" stroke-width="0.349075"><title>D: 163</title></circle>
<circle cx="517.2" cy="14.0" r="1.04722" fill="black" stroke="white" stroke-width="0.349075"><title>E: 128</title></circle>
<circle cx="517.2" cy="2.8" r="1.04722" fill="black" stroke="white" stroke-width="0.349075"><title>F: 147</title></circle>

<g transform="translate(544 0)"><rect y="0" width="18" height="18" fill="#e5f5c9" stroke="#888"/>
<text x="26" y="14">112 to 123.8</text>
<rect y="24" width="18" height="18" fill="#b2df9b" stroke="#888"/>
<text x="26" y="38">123.8 to 135.6</text>
<rect y="48" width="18" height="18" fill="#6fbf73" stroke="#888"/>
<text x="26" y="62">135.6 to 147.4</text>
<rect y="72" width="18" height="18" fill="#31934f" stroke="#888"/>
<text x="26" y="86">147.4 to 159.2</text>
<rect y="96" width="18" height="18" fill="#00602f" stroke="#888"/>
<text x="26" y="110">159.2 to 171</text>
<rect y="120" width="18" height="18" fill="#b5b5b5" stroke="#888"/>
<text x="26" y="134">unsupported: too few samples nearby</text>
<rect y="144" width="18" height="18" fill="#ffffff" stroke="#888"/>
<text x="26" y="158">unsupported: outside the sampled area</text>
<circle cx="9" cy="177" r="3"/><text x="26" y="182">sample</text></g>
</g></g><g transform="translate(24 568)"><text y="32" font-size="16" font-weight="bold">Uncertainty: the square root of the variance</text>
<g transform="translate(0 44)">
<g transform="scale(5.591397849462366)" shape-rendering="crispEdges"><path fill="#e4e1f3" d="M0 0H1v1H0zM92 0H93v1H92zM0 2H1v1H0zM2 2H3v1H2zM90 2H91v1H90zM92 2H93v1H92z"/>
<path fill="#4a2486" d="M1 0H3v1H1zM90 0H92v1H90zM2 1H3v1H2zM90 1H91v1H90z"/>
<path fill="#b5b5b5" d="M3 0H90v1H3zM3 1H90v1H3zM3 2H90v1H3z"/>
<path fill="#7263ac" d="M0 1H2v1H0zM91 1H93v1H91zM1 2H2v1H1zM91 2H92v1H91z"/>
</g>
<rect width="520" height="16.774193548387096" fill="none" stroke="#888"/>
<circle cx="2.8" cy="14.0" r="1.04722" fill="black" stroke="white" stroke-width="0.349075"><title>A: 112</title></circle>
<circle cx="14.0" cy="14.0" r="1.04722" fill="black" stroke="white" stroke-width="0.349075"><title>B: 171</title></circle>
<circle cx="2.8" cy="2.8" r="1.04722" fill="black" stroke="white" stroke-width="0.349075"><title>C: 139</title></circle>
<circle cx="506.0" cy="14.0" r="1.04722" fill="black" stroke="white" stroke-width="0.349075"><title>D: 163</title></circle>
<circle cx="517.2" cy="14.0" r="1.04722" fill="black" stroke="white" stroke-width="0.349075"><title>E: 128</title></circle>
<circle cx="517.2" cy="2.8" r="1.04722" fill="black" stroke="white" stroke-width="0.349075"><title>F: 147</title></circle>

<g transform="translate(544 0)"><rect y="0" width="18" height="18" fill="#e4e1f3" stroke="#888"/>
<text x="26" y="14">0 to 4.852</text>
<rect y="24" width="18" height="18" fill="#bfbadf" stroke="#888"/>
<text x="26" y="38">4.852 to 9.705</text>
<rect y="48" width="18" height="18" fill="#9891c6" stroke="#888"/>
<text x="26" y="62">9.705 to 14.56</text>
<rect y="72" width="18" height="18" fill="#7263ac" stroke="#888"/>
<text x="26" y="86">14.56 to 19.41</text>
<rect y="96" width="18" height="18" fill="#4a2486" stroke="#888"/>
<text x="26" y="110">19.41 to 24.26</text>
<rect y="120" width="18" height="18" fill="#b5b5b5" stroke="#888"/>
<text x="26" y="134">unsupported: too few samples nearby</text>
<rect y="144" width="18" height="18" fill="#ffffff" stroke="#888"/>
<text x="26" y="158">unsupported: outside the sampled area</text>
<circle cx="9" cy="177" r="3"/><text x="26" y="182">sample</text></g>
</g></g>
<text x="24" y="876">North is up. Cells are 10 wide, from (0, 20).</text>
</svg>
