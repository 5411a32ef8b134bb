<svg xmlns="http://www.w3.org/2000/svg" width="382" height="720" font-family="sans-serif">
<rect width="100%" height="100%" fill="white"/>
<g transform="translate(0 30)">
<path d='M40 0 V7 C40 18 40 18 40 30' fill='none' stroke='#00798c' stroke-width='2'/>
<circle cx="40" cy="0" r="5" fill="#00798c"/>
<text x="192" y="5" font-size="14">Where shall we meet?</text>
</g><g transform="translate(0 90)">
<path d='M40 -30 V-6 Q40 0 46 0 H82 L88 0' fill='none' stroke='#00798c' stroke-width='2'/><path d='M40 -30 V7 C40 18 40 18 40 30' fill='none' stroke='#00798c' stroke-width='2'/><path d='M88 0 V7 C88 18 88 18 88 30' fill='none' stroke='#e08e0b' stroke-width='2'/>
<circle cx="88" cy="0" r="5" fill="#e08e0b"/>
<text x="192" y="5" font-size="14">In the park</text>
</g><g transform="translate(0 150)">
<path d='M40 -30 V7 C40 18 40 18 40 30' fill='none' stroke='#00798c' stroke-width='2'/><path d='M88 -30 V-6 Q88 0 94 0 H130 L136 0' fill='none' stroke='#e08e0b' stroke-width='2'/><path d='M88 -30 V7 C88 18 88 18 88 30' fill='none' stroke='#e08e0b' stroke-width='2'/><path d='M136 0 V7 C136 18 136 18 136 30' fill='none' stroke='#6a4c93' stroke-width='2'/>
<circle cx="136" cy="0" r="5" fill="#6a4c93"/>
<text x="192" y="5" font-size="14">What if it rains?</text>
</g><g transform="translate(0 210)">
<path d='M40 -30 V7 C40 18 40 18 40 30' fill='none' stroke='#00798c' stroke-width='2'/><path d='M88 -30 V7 C88 18 88 18 88 30' fill='none' stroke='#e08e0b' stroke-width='2'/><path d='M136 -30 V0' fill='none' stroke='#6a4c93' stroke-width='2'/><path d='M136 -30 L146 -20 M140 -20 H146 V-26' fill='none' stroke='#6a4c93' stroke-width='2'/>
<circle cx="136" cy="0" r="5" fill="#6a4c93"/><rect x='148' y='-28' width='9' height='12' fill='white'/><text x='149' y='-18' font-size='10' text-anchor='start'>1</text>
<text x="192" y="5" font-size="14">There&#39;s a bandstand</text>
</g><g transform="translate(0 270)">
<path d='M40 -30 V7 C40 18 40 18 40 30' fill='none' stroke='#00798c' stroke-width='2'/><path d='M88 -30 V7 C88 18 88 18 88 30' fill='none' stroke='#e08e0b' stroke-width='2'/><path d='M121 0 H129 M125 -4 L129 0 L125 4' fill='none' stroke='#3f8f29' stroke-width='2'/>
<circle cx="136" cy="0" r="5" fill="#3f8f29"/><rect x='111' y='-6' width='9' height='12' fill='white'/><text x='119' y='4' font-size='10' text-anchor='end'>1</text>
<text x="192" y="5" font-size="14">Bring a coat</text>
</g><g transform="translate(0 330)">
<path d='M40 -30 V7 C40 18 40 18 40 30' fill='none' stroke='#00798c' stroke-width='2'/><path d='M88 -30 V7 C88 18 88 18 88 30' fill='none' stroke='#e08e0b' stroke-width='2'/><path d='M121 0 H129 M125 -4 L129 0 L125 4' fill='none' stroke='#b5179e' stroke-width='2'/>
<circle cx="136" cy="0" r="5" fill="#b5179e"/><rect x='111' y='-6' width='9' height='12' fill='white'/><text x='119' y='4' font-size='10' text-anchor='end'>1</text>
<text x="192" y="5" font-size="14">It won&#39;t</text>
</g><g transform="translate(0 390)">
<path d='M40 -30 V7 C40 18 40 18 40 30' fill='none' stroke='#00798c' stroke-width='2'/><path d='M88 -30 V-6 Q88 0 94 0 H130 L136 0' fill='none' stroke='#e08e0b' stroke-width='2'/><path d='M88 -30 V7 C88 18 88 18 88 30' fill='none' stroke='#e08e0b' stroke-width='2'/>
<circle cx="136" cy="0" r="5" fill="#d1495b"/>
<text x="192" y="5" font-size="14">By which gate?</text>
</g><g transform="translate(0 450)">
<path d='M40 -30 V7 C40 18 40 18 40 30' fill='none' stroke='#00798c' stroke-width='2'/><path d='M88 -30 V0' fill='none' stroke='#e08e0b' stroke-width='2'/>
<circle cx="88" cy="0" r="5" fill="#e08e0b"/>
<text x="192" y="5" font-size="14">I&#39;ll bring a blanket</text>
</g><g transform="translate(0 510)">
<path d='M40 -30 V-6 Q40 0 46 0 H82 L88 0' fill='none' stroke='#00798c' stroke-width='2'/><path d='M40 -30 V7 C40 18 40 18 40 30' fill='none' stroke='#00798c' stroke-width='2'/>
<circle cx="88" cy="0" r="5" fill="#00798c"/>
<text x="192" y="5" font-size="14">At the library</text>
</g><g transform="translate(0 570)">
<path d='M40 -30 V0' fill='none' stroke='#00798c' stroke-width='2'/><path d='M40 0 V7 C40 18 40 18 40 30' fill='none' stroke='#00798c' stroke-width='2'/>
<circle cx="40" cy="0" r="5" fill="#00798c"/>
<text x="192" y="5" font-size="14">At my place</text>
</g><g transform="translate(0 630)">
<path d='M40 -30 V-6 Q40 0 46 0 H82 L88 0' fill='none' stroke='#00798c' stroke-width='2'/><path d='M40 -30 V7 C40 18 40 18 40 30' fill='none' stroke='#00798c' stroke-width='2'/>
<circle cx="88" cy="0" r="5" fill="#e08e0b"/>
<text x="192" y="5" font-size="14">Is there room?</text>
</g><g transform="translate(0 690)">
<path d='M40 -30 V0' fill='none' stroke='#00798c' stroke-width='2'/>
<circle cx="40" cy="0" r="5" fill="#00798c"/>
<text x="192" y="5" font-size="14">That suits me</text>
</g>
</svg>
