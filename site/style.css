@import "stet/look";
@import "./styles/page.css";
@import "./styles/summary.css";
@import "./styles/strip.css";
@import "./styles/selection.css";
@import "./styles/close_up.css";
@import "./styles/drives.css";
@import "./styles/trips.css";
@import "./styles/destinations.css";
@import "./styles/paste.css";

@palette { color: #0f8f86; gray: cool; buttons: ink }
