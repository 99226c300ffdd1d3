@import "stet/look";

@palette { color: #d9503a; gray: warm }

:root { --asphalt: #59616e }
