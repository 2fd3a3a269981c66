@import "stet/look";

@palette { color: #f2b84b; gray: neutral }

canvas { display: block; width: 100%; height: 100dvh }
