@import "stet/look";

@palette { color: #a8402f; gray: warm }

body { background: #16262e }
canvas { display: block; width: 100%; height: 100dvh; touch-action: none }
