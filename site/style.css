@import "stet/look";
@import "./styles/flowers.css";

@palette { color: #17697a; gray: warm }
