<svg xmlns="http://www.w3.org/2000/svg" width="892" height="1146" viewBox="0 0 892 1146" font-family="sans-serif" font-size="13">
<rect width="892" height="1146" fill="white"/>
<g transform="translate(24 0)"><text y="32" font-size="16" font-weight="bold">Shortfall: where to fertilize</text>
<g transform="translate(0 44)">
<g transform="scale(74.28571428571429)" shape-rendering="crispEdges"><path fill="#e3d9cc" d="M0 0H7v1H0zM3 1H7v1H3zM3 2H4v1H3zM6 2H7v1H6zM3 3H4v1H3zM6 3H7v1H6z"/>
<path fill="#fec44f" d="M0 1H1v1H0zM1 3H2v1H1z"/>
<path fill="#ffffff" d="M1 1H3v1H1zM4 2H6v1H4z"/>
<path fill="#fe9929" d="M0 2H1v1H0z"/>
<path fill="#fee391" d="M1 2H2v1H1zM4 3H5v1H4z"/>
<path fill="#cfe8ef" d="M2 2H3v1H2zM2 3H3v1H2z"/>
<path fill="#993404" d="M0 3H1v1H0z"/>
<path fill="#b5b5b5" d="M5 3H6v1H5z"/>
</g>
<rect width="520" height="297.14285714285717" fill="none" stroke="#888"/>
<circle cx="37.1" cy="260.0" r="3" fill="black" stroke="white"><title>A: 112</title></circle>
<circle cx="185.7" cy="260.0" r="3" fill="black" stroke="white"><title>B: 171</title></circle>
<circle cx="37.1" cy="111.4" r="3" fill="black" stroke="white"><title>C: 139</title></circle>
<circle cx="193.1" cy="118.9" r="3" fill="black" stroke="white"><title>D: 163</title></circle>
<circle cx="482.9" cy="260.0" r="3" fill="black" stroke="white"><title>E: 128</title></circle>
<polygon points="37.1,260.0 222.9,260.0 222.9,74.3 37.1,74.3" fill="none" stroke="black" stroke-linejoin="round"/>
<polygon points="297.1,260.0 445.7,260.0 445.7,148.6 297.1,148.6" fill="none" stroke="black" stroke-linejoin="round"/>
<text x="111.4" y="185.7" dy="4" text-anchor="middle" stroke="white" stroke-width="3" stroke-linejoin="round" paint-order="stroke">West &amp; &lt;old&gt;</text>
<text x="371.4" y="185.7" dy="4" text-anchor="middle" stroke="white" stroke-width="3" stroke-linejoin="round" paint-order="stroke">East</text>

<g transform="translate(544 0)"><rect y="0" width="18" height="18" fill="#cfe8ef" stroke="#888"/>
<text x="26" y="14">none: at least 150</text>
<rect y="24" width="18" height="18" fill="#fee391" stroke="#888"/>
<text x="26" y="38">0 to 7.6</text>
<rect y="48" width="18" height="18" fill="#fec44f" stroke="#888"/>
<text x="26" y="62">7.6 to 15.2</text>
<rect y="72" width="18" height="18" fill="#fe9929" stroke="#888"/>
<text x="26" y="86">15.2 to 22.8</text>
<rect y="96" width="18" height="18" fill="#d95f0e" stroke="#888"/>
<text x="26" y="110">22.8 to 30.4</text>
<rect y="120" width="18" height="18" fill="#993404" stroke="#888"/>
<text x="26" y="134">30.4 to 38</text>
<rect y="144" width="18" height="18" fill="#b5b5b5" stroke="#888"/>
<text x="26" y="158">unsupported: too few samples nearby</text>
<rect y="168" width="18" height="18" fill="#ffffff" stroke="#888"/>
<text x="26" y="182">unsupported: outside the sampled area</text>
<rect y="192" width="18" height="18" fill="#e3d9cc" stroke="#888"/>
<text x="26" y="206">outside the blocks</text>
<circle cx="9" cy="225" r="3"/><text x="26" y="230">sample</text></g>
</g></g><g transform="translate(24 366)"><text y="32" font-size="16" font-weight="bold">Estimate</text>
<g transform="translate(0 44)">
<g transform="scale(74.28571428571429)" shape-rendering="crispEdges"><path fill="#e3d9cc" d="M0 0H7v1H0zM3 1H7v1H3zM3 2H4v1H3zM6 2H7v1H6zM3 3H4v1H3zM6 3H7v1H6z"/>
<path fill="#6fbf73" d="M0 1H1v1H0zM1 2H2v1H1zM1 3H2v1H1z"/>
<path fill="#ffffff" d="M1 1H3v1H1zM4 2H6v1H4z"/>
<path fill="#b2df9b" d="M0 2H1v1H0z"/>
<path fill="#00602f" d="M2 2H3v1H2zM2 3H3v1H2z"/>
<path fill="#e5f5c9" d="M0 3H1v1H0z"/>
<path fill="#31934f" d="M4 3H5v1H4z"/>
<path fill="#b5b5b5" d="M5 3H6v1H5z"/>
</g>
<rect width="520" height="297.14285714285717" fill="none" stroke="#888"/>
<circle cx="37.1" cy="260.0" r="3" fill="black" stroke="white"><title>A: 112</title></circle>
<circle cx="185.7" cy="260.0" r="3" fill="black" stroke="white"><title>B: 171</title></circle>
<circle cx="37.1" cy="111.4" r="3" fill="black" stroke="white"><title>C: 139</title></circle>
<circle cx="193.1" cy="118.9" r="3" fill="black" stroke="white"><title>D: 163</title></circle>
<circle cx="482.9" cy="260.0" r="3" fill="black" stroke="white"><title>E: 128</title></circle>
<polygon points="37.1,260.0 222.9,260.0 222.9,74.3 37.1,74.3" fill="none" stroke="black" stroke-linejoin="round"/>
<polygon points="297.1,260.0 445.7,260.0 445.7,148.6 297.1,148.6" fill="none" stroke="black" stroke-linejoin="round"/>
<text x="111.4" y="185.7" dy="4" text-anchor="middle" stroke="white" stroke-width="3" stroke-linejoin="round" paint-order="stroke">West &amp; &lt;old&gt;</text>
<text x="371.4" y="185.7" dy="4" text-anchor="middle" stroke="white" stroke-width="3" stroke-linejoin="round" paint-order="stroke">East</text>

<g transform="translate(544 0)"><rect y="0" width="18" height="18" fill="#e5f5c9" stroke="#888"/>
<text x="26" y="14">112 to 123.8</text>
<rect y="24" width="18" height="18" fill="#b2df9b" stroke="#888"/>
<text x="26" y="38">123.8 to 135.6</text>
<rect y="48" width="18" height="18" fill="#6fbf73" stroke="#888"/>
<text x="26" y="62">135.6 to 147.4</text>
<rect y="72" width="18" height="18" fill="#31934f" stroke="#888"/>
<text x="26" y="86">147.4 to 159.2</text>
<rect y="96" width="18" height="18" fill="#00602f" stroke="#888"/>
<text x="26" y="110">159.2 to 171</text>
<rect y="120" width="18" height="18" fill="#b5b5b5" stroke="#888"/>
<text x="26" y="134">unsupported: too few samples nearby</text>
<rect y="144" width="18" height="18" fill="#ffffff" stroke="#888"/>
<text x="26" y="158">unsupported: outside the sampled area</text>
<rect y="168" width="18" height="18" fill="#e3d9cc" stroke="#888"/>
<text x="26" y="182">outside the blocks</text>
<circle cx="9" cy="201" r="3"/><text x="26" y="206">sample</text></g>
</g></g><g transform="translate(24 732)"><text y="32" font-size="16" font-weight="bold">Uncertainty: the square root of the variance</text>
<g transform="translate(0 44)">
<g transform="scale(74.28571428571429)" shape-rendering="crispEdges"><path fill="#e3d9cc" d="M0 0H7v1H0zM3 1H7v1H3zM3 2H4v1H3zM6 2H7v1H6zM3 3H4v1H3zM6 3H7v1H6z"/>
<path fill="#e4e1f3" d="M0 1H1v1H0zM0 3H1v1H0zM2 3H3v1H2z"/>
<path fill="#ffffff" d="M1 1H3v1H1zM4 2H6v1H4z"/>
<path fill="#7263ac" d="M0 2H3v1H0zM1 3H2v1H1z"/>
<path fill="#4a2486" d="M4 3H5v1H4z"/>
<path fill="#b5b5b5" d="M5 3H6v1H5z"/>
</g>
<rect width="520" height="297.14285714285717" fill="none" stroke="#888"/>
<circle cx="37.1" cy="260.0" r="3" fill="black" stroke="white"><title>A: 112</title></circle>
<circle cx="185.7" cy="260.0" r="3" fill="black" stroke="white"><title>B: 171</title></circle>
<circle cx="37.1" cy="111.4" r="3" fill="black" stroke="white"><title>C: 139</title></circle>
<circle cx="193.1" cy="118.9" r="3" fill="black" stroke="white"><title>D: 163</title></circle>
<circle cx="482.9" cy="260.0" r="3" fill="black" stroke="white"><title>E: 128</title></circle>
<polygon points="37.1,260.0 222.9,260.0 222.9,74.3 37.1,74.3" fill="none" stroke="black" stroke-linejoin="round"/>
<polygon points="297.1,260.0 445.7,260.0 445.7,148.6 297.1,148.6" fill="none" stroke="black" stroke-linejoin="round"/>
<text x="111.4" y="185.7" dy="4" text-anchor="middle" stroke="white" stroke-width="3" stroke-linejoin="round" paint-order="stroke">West &amp; &lt;old&gt;</text>
<text x="371.4" y="185.7" dy="4" text-anchor="middle" stroke="white" stroke-width="3" stroke-linejoin="round" paint-order="stroke">East</text>

<g transform="translate(544 0)"><rect y="0" width="18" height="18" fill="#e4e1f3" stroke="#888"/>
<text x="26" y="14">0 to 3.341</text>
<rect y="24" width="18" height="18" fill="#bfbadf" stroke="#888"/>
<text x="26" y="38">3.341 to 6.681</text>
<rect y="48" width="18" height="18" fill="#9891c6" stroke="#888"/>
<text x="26" y="62">6.681 to 10.02</text>
<rect y="72" width="18" height="18" fill="#7263ac" stroke="#888"/>
<text x="26" y="86">10.02 to 13.36</text>
<rect y="96" width="18" height="18" fill="#4a2486" stroke="#888"/>
<text x="26" y="110">13.36 to 16.7</text>
<rect y="120" width="18" height="18" fill="#b5b5b5" stroke="#888"/>
<text x="26" y="134">unsupported: too few samples nearby</text>
<rect y="144" width="18" height="18" fill="#ffffff" stroke="#888"/>
<text x="26" y="158">unsupported: outside the sampled area</text>
<rect y="168" width="18" height="18" fill="#e3d9cc" stroke="#888"/>
<text x="26" y="182">outside the blocks</text>
<circle cx="9" cy="201" r="3"/><text x="26" y="206">sample</text></g>
</g></g>
<text x="24" y="1122">North is up. Cells are 10 wide, from (0, 30).</text>
</svg>
