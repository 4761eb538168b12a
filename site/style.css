@import "stet/look";

@palette { color: #d81e3a; gray: warm }

canvas { display: block; width: 900px; aspect-ratio: 520 / 372 }
