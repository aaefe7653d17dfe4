@import "stet/look";
@import "./styles/room.css";
@import "./styles/table.css";
@import "./styles/glassware.css";
@import "./styles/playing.css";

@palette { color: #e9b45f; gray: warm }
