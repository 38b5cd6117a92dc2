// Dabs of color.
import ../rules/color { Color }
import ../rules/ink { Ink }

pub view Swatch(color: Color, ...span) {
  <span
    class="swatch"
    style.background-color="rgb({color.red} {color.green} {color.blue})"
    ...
  ></span>
}

pub view InkName(ink: Ink) {
  <span class="ink-name"><Swatch class="drop" color={ink.color}/>{ink.label}</span>
}
