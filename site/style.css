@import "stet/look";

@palette { color: #e0a040; gray: warm }

:root { color-scheme: dark }
