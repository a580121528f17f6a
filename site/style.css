@import "stet/look";
@import "./styles/base.css";
@import "./styles/flowers.css";
@import "./styles/scene.css";
@import "./styles/welcome.css";
@import "./styles/frame.css";
@import "./styles/garden.css";
@import "./styles/specimens.css";
@import "./styles/popups.css";
@import "./styles/passport.css";
@import "./styles/mail.css";
@import "./styles/wants.css";
@import "./styles/jetty.css";
@import "./styles/herbarium.css";
@import "./styles/chart.css";

@palette { color: #17697a; gray: warm }
