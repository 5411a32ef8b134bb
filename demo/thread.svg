<svg xmlns="http://www.w3.org/2000/svg" width="334" height="576" font-family="sans-serif">
<rect width="100%" height="100%" fill="white"/>
<g transform="translate(0 24)">
<path d='M40 0 C40 16 40 8 40 24' fill='none' stroke='#00798c' stroke-width='2'/>
<circle cx="40" cy="0" r="5" fill="#00798c"/>
<text x="144" y="5" font-size="14">Where shall we meet?</text>
</g><g transform="translate(0 72)">
<path d='M40 -24 V-6 Q40 0 46 0 H66 L72 0' fill='none' stroke='#00798c' stroke-width='2'/><path d='M40 -24 V0 C40 16 40 8 40 24' fill='none' stroke='#00798c' stroke-width='2'/><path d='M72 0 C72 16 72 8 72 24' fill='none' stroke='#e08e0b' stroke-width='2'/>
<circle cx="72" cy="0" r="5" fill="#e08e0b"/>
<text x="144" y="5" font-size="14">In the park</text>
</g><g transform="translate(0 120)">
<path d='M40 -24 V0 C40 16 40 8 40 24' fill='none' stroke='#00798c' stroke-width='2'/><path d='M72 -24 V-6 Q72 0 78 0 H98 L104 0' fill='none' stroke='#e08e0b' stroke-width='2'/><path d='M72 -24 V0 C72 16 72 8 72 24' fill='none' stroke='#e08e0b' stroke-width='2'/><path d='M104 0 C104 16 104 8 104 24' fill='none' stroke='#6a4c93' stroke-width='2'/>
<circle cx="104" cy="0" r="5" fill="#6a4c93"/>
<text x="144" y="5" font-size="14">What if it rains?</text>
</g><g transform="translate(0 168)">
<path d='M40 -24 V0 C40 16 40 8 40 24' fill='none' stroke='#00798c' stroke-width='2'/><path d='M72 -24 V0 C72 16 72 8 72 24' fill='none' stroke='#e08e0b' stroke-width='2'/><path d='M104 -24 V0' fill='none' stroke='#6a4c93' stroke-width='2'/><path d='M104 -24 L114 -14 M108 -14 H114 V-20' fill='none' stroke='#6a4c93' stroke-width='2'/><text x='116' y='-10' font-size='10' text-anchor='start'>1</text>
<circle cx="104" cy="0" r="5" fill="#6a4c93"/>
<text x="144" y="5" font-size="14">There&#39;s a bandstand</text>
</g><g transform="translate(0 216)">
<path d='M89 -15 L100 -4 M94 -4 H100 V-10' fill='none' stroke='#3f8f29' stroke-width='2'/><text x='92' y='2' font-size='10' text-anchor='end'>1</text><path d='M40 -24 V0 C40 16 40 8 40 24' fill='none' stroke='#00798c' stroke-width='2'/><path d='M72 -24 V0 C72 16 72 8 72 24' fill='none' stroke='#e08e0b' stroke-width='2'/>
<circle cx="104" cy="0" r="5" fill="#3f8f29"/>
<text x="144" y="5" font-size="14">Bring a coat</text>
</g><g transform="translate(0 264)">
<path d='M89 -15 L100 -4 M94 -4 H100 V-10' fill='none' stroke='#b5179e' stroke-width='2'/><text x='92' y='2' font-size='10' text-anchor='end'>1</text><path d='M40 -24 V0 C40 16 40 8 40 24' fill='none' stroke='#00798c' stroke-width='2'/><path d='M72 -24 V0 C72 16 72 8 72 24' fill='none' stroke='#e08e0b' stroke-width='2'/>
<circle cx="104" cy="0" r="5" fill="#b5179e"/>
<text x="144" y="5" font-size="14">It won&#39;t</text>
</g><g transform="translate(0 312)">
<path d='M40 -24 V0 C40 16 40 8 40 24' fill='none' stroke='#00798c' stroke-width='2'/><path d='M72 -24 V-6 Q72 0 78 0 H98 L104 0' fill='none' stroke='#e08e0b' stroke-width='2'/><path d='M72 -24 V0 C72 16 72 8 72 24' fill='none' stroke='#e08e0b' stroke-width='2'/>
<circle cx="104" cy="0" r="5" fill="#d1495b"/>
<text x="144" y="5" font-size="14">By which gate?</text>
</g><g transform="translate(0 360)">
<path d='M40 -24 V0 C40 16 40 8 40 24' fill='none' stroke='#00798c' stroke-width='2'/><path d='M72 -24 V0' fill='none' stroke='#e08e0b' stroke-width='2'/>
<circle cx="72" cy="0" r="5" fill="#e08e0b"/>
<text x="144" y="5" font-size="14">I&#39;ll bring a blanket</text>
</g><g transform="translate(0 408)">
<path d='M40 -24 V-6 Q40 0 46 0 H66 L72 0' fill='none' stroke='#00798c' stroke-width='2'/><path d='M40 -24 V0 C40 16 40 8 40 24' fill='none' stroke='#00798c' stroke-width='2'/>
<circle cx="72" cy="0" r="5" fill="#00798c"/>
<text x="144" y="5" font-size="14">At the library</text>
</g><g transform="translate(0 456)">
<path d='M40 -24 V0' fill='none' stroke='#00798c' stroke-width='2'/><path d='M40 0 C40 16 40 8 40 24' fill='none' stroke='#00798c' stroke-width='2'/>
<circle cx="40" cy="0" r="5" fill="#00798c"/>
<text x="144" y="5" font-size="14">At my place</text>
</g><g transform="translate(0 504)">
<path d='M40 -24 V-6 Q40 0 46 0 H66 L72 0' fill='none' stroke='#00798c' stroke-width='2'/><path d='M40 -24 V0 C40 16 40 8 40 24' fill='none' stroke='#00798c' stroke-width='2'/>
<circle cx="72" cy="0" r="5" fill="#e08e0b"/>
<text x="144" y="5" font-size="14">Is there room?</text>
</g><g transform="translate(0 552)">
<path d='M40 -24 V0' fill='none' stroke='#00798c' stroke-width='2'/>
<circle cx="40" cy="0" r="5" fill="#00798c"/>
<text x="144" y="5" font-size="14">That suits me</text>
</g>
</svg>
