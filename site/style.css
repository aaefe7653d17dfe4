@import "stet/look";
@import "./styles/room.css";
@import "./styles/table.css";
@import "./styles/glassware.css";
@import "./styles/playing.css";
@import "./styles/pouring.css";
@import "./styles/score.css";
@import "./styles/cupboard.css";
@import "./styles/small_screens.css";
@import "./styles/reduced_motion.css";

@palette { color: #e9b45f; gray: warm }
