@import "stet/look";

@palette { color: #e8456f }

body { background: #2a1122; }
#stage { width: 700px; }
