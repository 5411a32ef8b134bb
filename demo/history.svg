<svg xmlns="http://www.w3.org/2000/svg" width="382" height="840" font-family="sans-serif">
<rect width="100%" height="100%" fill="white"/>
<g transform="translate(0 30)">
<path d='M88 0 V7 C88 18 88 18 88 30' fill='none' stroke='#00798c' stroke-width='2'/>
<circle cx="88" cy="0" r="5" fill="#00798c"/>
<text x="192" y="5" font-size="14">Try a new cover</text>
</g><g transform="translate(0 90)">
<path d='M88 -30 V7 C88 18 40 18 40 30' fill='none' stroke='#00798c' stroke-width='2'/><path d='M40 0 V7 C40 18 40 18 40 30' fill='none' stroke='#222222' stroke-width='2'/><path d='M40 0 V7 C40 18 88 18 88 30' fill='none' stroke='#e08e0b' stroke-width='2'/><path d='M40 0 V7 C40 18 136 18 136 30' fill='none' stroke='#6a4c93' stroke-width='2'/>
<circle cx="40" cy="0" r="5" fill="#222222"/>
<text x="192" y="5" font-size="14">Publish</text>
</g><g transform="translate(0 150)">
<path d='M40 -30 V0' fill='none' stroke='#222222' stroke-width='2'/><path d='M88 -30 V7 C88 18 88 18 88 30' fill='none' stroke='#e08e0b' stroke-width='2'/><path d='M136 -30 L146 -20 M140 -20 H146 V-26' fill='none' stroke='#6a4c93' stroke-width='2'/><path d='M40 0 V7 C40 18 40 18 40 30' fill='none' stroke='#222222' stroke-width='2'/><path d='M40 0 V7 C40 18 136 18 136 30' fill='none' stroke='#3f8f29' stroke-width='2'/>
<circle cx="40" cy="0" r="5" fill="#222222"/><rect x='148' y='-28' width='9' height='12' fill='white'/><text x='149' y='-18' font-size='10' text-anchor='start'>1</text>
<text x="192" y="5" font-size="14">Merge the figures</text>
</g><g transform="translate(0 210)">
<path d='M40 -30 V7 C40 18 40 18 40 30' fill='none' stroke='#222222' stroke-width='2'/><path d='M88 -30 V0' fill='none' stroke='#e08e0b' stroke-width='2'/><path d='M136 -30 V7 C136 18 136 18 136 30' fill='none' stroke='#3f8f29' stroke-width='2'/><path d='M88 0 V7 C88 18 88 18 88 30' fill='none' stroke='#e08e0b' stroke-width='2'/>
<circle cx="88" cy="0" r="5" fill="#e08e0b"/>
<text x="192" y="5" font-size="14">Legal review</text>
</g><g transform="translate(0 270)">
<path d='M40 -30 V7 C40 18 40 18 40 30' fill='none' stroke='#222222' stroke-width='2'/><path d='M88 -30 V7 C88 18 88 18 88 30' fill='none' stroke='#e08e0b' stroke-width='2'/><path d='M136 -30 V0' fill='none' stroke='#3f8f29' stroke-width='2'/><path d='M136 0 V7 C136 18 136 18 136 30' fill='none' stroke='#3f8f29' stroke-width='2'/><path d='M136 0 H150 M146 -4 L150 0 L146 4' fill='none' stroke='#3f8f29' stroke-width='2'/>
<circle cx="136" cy="0" r="5" fill="#3f8f29"/><rect x='152' y='-6' width='9' height='12' fill='white'/><text x='153' y='4' font-size='10' text-anchor='start'>2</text>
<text x="192" y="5" font-size="14">Add captions</text>
</g><g transform="translate(0 330)">
<path d='M40 -30 V7 C40 18 40 18 40 30' fill='none' stroke='#222222' stroke-width='2'/><path d='M88 -30 L98 -20 M92 -20 H98 V-26' fill='none' stroke='#e08e0b' stroke-width='2'/><path d='M136 -30 V7 C136 18 136 18 136 30' fill='none' stroke='#3f8f29' stroke-width='2'/><path d='M88 0 V7 C88 18 88 18 88 30' fill='none' stroke='#b5179e' stroke-width='2'/>
<circle cx="88" cy="0" r="5" fill="#b5179e"/><rect x='100' y='-28' width='9' height='12' fill='white'/><text x='101' y='-18' font-size='10' text-anchor='start'>3</text>
<text x="192" y="5" font-size="14">Start a translation</text>
</g><g transform="translate(0 390)">
<path d='M40 -30 V0' fill='none' stroke='#222222' stroke-width='2'/><path d='M88 -30 V7 C88 18 88 18 88 30' fill='none' stroke='#b5179e' stroke-width='2'/><path d='M136 -30 V7 C136 18 136 18 136 30' fill='none' stroke='#3f8f29' stroke-width='2'/><path d='M40 0 V7 C40 18 40 18 40 30' fill='none' stroke='#222222' stroke-width='2'/>
<circle cx="40" cy="0" r="5" fill="#222222"/>
<text x="192" y="5" font-size="14">Fix typos</text>
</g><g transform="translate(0 450)">
<path d='M40 -30 V7 C40 18 40 18 40 30' fill='none' stroke='#222222' stroke-width='2'/><path d='M88 -30 V0' fill='none' stroke='#b5179e' stroke-width='2'/><path d='M136 -30 V7 C136 18 88 18 88 30' fill='none' stroke='#3f8f29' stroke-width='2'/><path d='M88 0 V7 C88 18 40 18 40 30' fill='none' stroke='#b5179e' stroke-width='2'/>
<circle cx="88" cy="0" r="5" fill="#b5179e"/>
<text x="192" y="5" font-size="14">Add a glossary</text>
</g><g transform="translate(0 510)">
<path d='M40 -30 V7 C40 18 40 18 40 30' fill='none' stroke='#222222' stroke-width='2'/><path d='M88 -30 V0' fill='none' stroke='#3f8f29' stroke-width='2'/><path d='M88 0 V7 C88 18 88 18 88 30' fill='none' stroke='#3f8f29' stroke-width='2'/>
<circle cx="88" cy="0" r="5" fill="#3f8f29"/>
<text x="192" y="5" font-size="14">Draw the figures</text>
</g><g transform="translate(0 570)">
<path d='M40 -30 V0' fill='none' stroke='#222222' stroke-width='2'/><path d='M88 -30 V7 C88 18 40 18 40 30' fill='none' stroke='#3f8f29' stroke-width='2'/><path d='M40 0 V7 C40 18 40 18 40 30' fill='none' stroke='#222222' stroke-width='2'/><path d='M40 0 V7 C40 18 88 18 88 30' fill='none' stroke='#d1495b' stroke-width='2'/>
<circle cx="40" cy="0" r="5" fill="#222222"/>
<text x="192" y="5" font-size="14">Write the summary</text>
</g><g transform="translate(0 630)">
<path d='M40 -30 V0' fill='none' stroke='#222222' stroke-width='2'/><path d='M88 -30 V7 C88 18 88 18 88 30' fill='none' stroke='#d1495b' stroke-width='2'/><path d='M40 0 V7 C40 18 40 18 40 30' fill='none' stroke='#222222' stroke-width='2'/><path d='M25 0 H33 M29 -4 L33 0 L29 4' fill='none' stroke='#222222' stroke-width='2'/>
<circle cx="40" cy="0" r="5" fill="#222222"/><rect x='15' y='-6' width='9' height='12' fill='white'/><text x='23' y='4' font-size='10' text-anchor='end'>3</text>
<text x="192" y="5" font-size="14">Second draft</text>
</g><g transform="translate(0 690)">
<path d='M40 -30 V7 C40 18 40 18 40 30' fill='none' stroke='#222222' stroke-width='2'/><path d='M88 -30 V0' fill='none' stroke='#d1495b' stroke-width='2'/><path d='M88 0 V7 C88 18 88 18 88 30' fill='none' stroke='#d1495b' stroke-width='2'/><path d='M73 0 H81 M77 -4 L81 0 L77 4' fill='none' stroke='#d1495b' stroke-width='2'/>
<circle cx="88" cy="0" r="5" fill="#d1495b"/><rect x='63' y='-6' width='9' height='12' fill='white'/><text x='71' y='4' font-size='10' text-anchor='end'>2</text>
<text x="192" y="5" font-size="14">Interview notes</text>
</g><g transform="translate(0 750)">
<path d='M40 -30 V0' fill='none' stroke='#222222' stroke-width='2'/><path d='M88 -30 V7 C88 18 40 18 40 30' fill='none' stroke='#d1495b' stroke-width='2'/><path d='M40 0 V7 C40 18 40 18 40 30' fill='none' stroke='#222222' stroke-width='2'/><path d='M25 0 H33 M29 -4 L33 0 L29 4' fill='none' stroke='#222222' stroke-width='2'/>
<circle cx="40" cy="0" r="5" fill="#222222"/><rect x='15' y='-6' width='9' height='12' fill='white'/><text x='23' y='4' font-size='10' text-anchor='end'>1</text>
<text x="192" y="5" font-size="14">First draft</text>
</g><g transform="translate(0 810)">
<path d='M40 -30 V0' fill='none' stroke='#222222' stroke-width='2'/>
<circle cx="40" cy="0" r="5" fill="#222222"/>
<text x="192" y="5" font-size="14">Outline</text>
</g>
</svg>
