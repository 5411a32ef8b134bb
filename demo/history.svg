<svg xmlns="http://www.w3.org/2000/svg" width="334" height="672" font-family="sans-serif">
<rect width="100%" height="100%" fill="white"/>
<g transform="translate(0 24)">
<path d='M72 0 C72 16 72 8 72 24' fill='none' stroke='#00798c' stroke-width='2'/>
<circle cx="72" cy="0" r="5" fill="#00798c"/>
<text x="144" y="5" font-size="14">Try a new cover</text>
</g><g transform="translate(0 72)">
<path d='M72 -24 V0 C72 16 40 8 40 24' fill='none' stroke='#00798c' stroke-width='2'/><path d='M40 0 C40 16 40 8 40 24' fill='none' stroke='#222222' stroke-width='2'/><path d='M40 0 C40 16 72 8 72 24' fill='none' stroke='#e08e0b' stroke-width='2'/><path d='M40 0 C40 16 104 8 104 24' fill='none' stroke='#6a4c93' stroke-width='2'/>
<circle cx="40" cy="0" r="5" fill="#222222"/>
<text x="144" y="5" font-size="14">Publish</text>
</g><g transform="translate(0 120)">
<path d='M40 -24 V0' fill='none' stroke='#222222' stroke-width='2'/><path d='M72 -24 V0 C72 16 72 8 72 24' fill='none' stroke='#e08e0b' stroke-width='2'/><path d='M104 -24 L114 -14 M108 -14 H114 V-20' fill='none' stroke='#6a4c93' stroke-width='2'/><text x='116' y='-10' font-size='10' text-anchor='start'>1</text><path d='M40 0 C40 16 40 8 40 24' fill='none' stroke='#222222' stroke-width='2'/><path d='M40 0 C40 16 104 8 104 24' fill='none' stroke='#3f8f29' stroke-width='2'/>
<circle cx="40" cy="0" r="5" fill="#222222"/>
<text x="144" y="5" font-size="14">Merge the figures</text>
</g><g transform="translate(0 168)">
<path d='M40 -24 V0 C40 16 40 8 40 24' fill='none' stroke='#222222' stroke-width='2'/><path d='M72 -24 V0' fill='none' stroke='#e08e0b' stroke-width='2'/><path d='M104 -24 V0 C104 16 104 8 104 24' fill='none' stroke='#3f8f29' stroke-width='2'/><path d='M72 0 C72 16 72 8 72 24' fill='none' stroke='#e08e0b' stroke-width='2'/>
<circle cx="72" cy="0" r="5" fill="#e08e0b"/>
<text x="144" y="5" font-size="14">Legal review</text>
</g><g transform="translate(0 216)">
<path d='M40 -24 V0 C40 16 40 8 40 24' fill='none' stroke='#222222' stroke-width='2'/><path d='M72 -24 V0 C72 16 72 8 72 24' fill='none' stroke='#e08e0b' stroke-width='2'/><path d='M104 -24 V0' fill='none' stroke='#3f8f29' stroke-width='2'/><path d='M104 0 C104 16 104 8 104 24' fill='none' stroke='#3f8f29' stroke-width='2'/><path d='M104 0 L90 14 M96 14 H90 V8' fill='none' stroke='#3f8f29' stroke-width='2'/><text x='89' y='22' font-size='10' text-anchor='end'>2</text>
<circle cx="104" cy="0" r="5" fill="#3f8f29"/>
<text x="144" y="5" font-size="14">Add captions</text>
</g><g transform="translate(0 264)">
<path d='M40 -24 V0 C40 16 40 8 40 24' fill='none' stroke='#222222' stroke-width='2'/><path d='M72 -24 L82 -14 M76 -14 H82 V-20' fill='none' stroke='#e08e0b' stroke-width='2'/><text x='84' y='-10' font-size='10' text-anchor='start'>3</text><path d='M104 -24 V0 C104 16 104 8 104 24' fill='none' stroke='#3f8f29' stroke-width='2'/><path d='M72 0 C72 16 72 8 72 24' fill='none' stroke='#b5179e' stroke-width='2'/>
<circle cx="72" cy="0" r="5" fill="#b5179e"/>
<text x="144" y="5" font-size="14">Start a translation</text>
</g><g transform="translate(0 312)">
<path d='M40 -24 V0' fill='none' stroke='#222222' stroke-width='2'/><path d='M72 -24 V0 C72 16 72 8 72 24' fill='none' stroke='#b5179e' stroke-width='2'/><path d='M104 -24 V0 C104 16 104 8 104 24' fill='none' stroke='#3f8f29' stroke-width='2'/><path d='M40 0 C40 16 40 8 40 24' fill='none' stroke='#222222' stroke-width='2'/>
<circle cx="40" cy="0" r="5" fill="#222222"/>
<text x="144" y="5" font-size="14">Fix typos</text>
</g><g transform="translate(0 360)">
<path d='M40 -24 V0 C40 16 40 8 40 24' fill='none' stroke='#222222' stroke-width='2'/><path d='M72 -24 V0' fill='none' stroke='#b5179e' stroke-width='2'/><path d='M104 -24 V0 C104 16 72 8 72 24' fill='none' stroke='#3f8f29' stroke-width='2'/><path d='M72 0 C72 16 40 8 40 24' fill='none' stroke='#b5179e' stroke-width='2'/>
<circle cx="72" cy="0" r="5" fill="#b5179e"/>
<text x="144" y="5" font-size="14">Add a glossary</text>
</g><g transform="translate(0 408)">
<path d='M40 -24 V0 C40 16 40 8 40 24' fill='none' stroke='#222222' stroke-width='2'/><path d='M72 -24 V0' fill='none' stroke='#3f8f29' stroke-width='2'/><path d='M72 0 C72 16 72 8 72 24' fill='none' stroke='#3f8f29' stroke-width='2'/>
<circle cx="72" cy="0" r="5" fill="#3f8f29"/>
<text x="144" y="5" font-size="14">Draw the figures</text>
</g><g transform="translate(0 456)">
<path d='M40 -24 V0' fill='none' stroke='#222222' stroke-width='2'/><path d='M72 -24 V0 C72 16 40 8 40 24' fill='none' stroke='#3f8f29' stroke-width='2'/><path d='M40 0 C40 16 40 8 40 24' fill='none' stroke='#222222' stroke-width='2'/><path d='M40 0 C40 16 72 8 72 24' fill='none' stroke='#d1495b' stroke-width='2'/>
<circle cx="40" cy="0" r="5" fill="#222222"/>
<text x="144" y="5" font-size="14">Write the summary</text>
</g><g transform="translate(0 504)">
<path d='M25 -15 L36 -4 M30 -4 H36 V-10' fill='none' stroke='#222222' stroke-width='2'/><text x='28' y='2' font-size='10' text-anchor='end'>3</text><path d='M40 -24 V0' fill='none' stroke='#222222' stroke-width='2'/><path d='M72 -24 V0 C72 16 72 8 72 24' fill='none' stroke='#d1495b' stroke-width='2'/><path d='M40 0 C40 16 40 8 40 24' fill='none' stroke='#222222' stroke-width='2'/>
<circle cx="40" cy="0" r="5" fill="#222222"/>
<text x="144" y="5" font-size="14">Second draft</text>
</g><g transform="translate(0 552)">
<path d='M57 -15 L68 -4 M62 -4 H68 V-10' fill='none' stroke='#d1495b' stroke-width='2'/><text x='60' y='2' font-size='10' text-anchor='end'>2</text><path d='M40 -24 V0 C40 16 40 8 40 24' fill='none' stroke='#222222' stroke-width='2'/><path d='M72 -24 V0' fill='none' stroke='#d1495b' stroke-width='2'/><path d='M72 0 C72 16 72 8 72 24' fill='none' stroke='#d1495b' stroke-width='2'/>
<circle cx="72" cy="0" r="5" fill="#d1495b"/>
<text x="144" y="5" font-size="14">Interview notes</text>
</g><g transform="translate(0 600)">
<path d='M25 -15 L36 -4 M30 -4 H36 V-10' fill='none' stroke='#222222' stroke-width='2'/><text x='28' y='2' font-size='10' text-anchor='end'>1</text><path d='M40 -24 V0' fill='none' stroke='#222222' stroke-width='2'/><path d='M72 -24 V0 C72 16 40 8 40 24' fill='none' stroke='#d1495b' stroke-width='2'/><path d='M40 0 C40 16 40 8 40 24' fill='none' stroke='#222222' stroke-width='2'/>
<circle cx="40" cy="0" r="5" fill="#222222"/>
<text x="144" y="5" font-size="14">First draft</text>
</g><g transform="translate(0 648)">
<path d='M40 -24 V0' fill='none' stroke='#222222' stroke-width='2'/>
<circle cx="40" cy="0" r="5" fill="#222222"/>
<text x="144" y="5" font-size="14">Outline</text>
</g>
</svg>
