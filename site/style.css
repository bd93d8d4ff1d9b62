@import "stet/look";

@palette { color: #f0a04b; gray: warm }

canvas { display: block; width: 880px; height: 520px }
