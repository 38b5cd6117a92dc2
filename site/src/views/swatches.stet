// Dabs of color.
import ../rules/color { Color }
import ../rules/ink { Ink }

pub view Swatch(color: Color, ...span) {
  <span class="swatch" style.background-color="{color.css()}" ...></span>
}

pub view InkName(ink: Ink) {
  <span class="ink-name"><Swatch class="drop" color={ink.color}/>{ink.label}</span>
}

pub view Can(ink: Ink) {
  live paint = ink.color.css()

  <svg class="can" viewBox="0 0 40 44" aria-hidden="true">
    <path d="M3 9v27c0 9 34 9 34 0V9z" fill="#d5d7e2"/>
    <path d="M3 17v16c0 9 34 9 34 0V17c0 9-34 9-34 0z" fill="{@paint}"/>
    <path d="M8 14v27l4 1V15z" fill="white" opacity="0.35"/>
    <ellipse cx="20" cy="9" rx="17" ry="7" fill="#9a9db3"/>
    <ellipse cx="20" cy="9" rx="14.5" ry="5.2" fill="{@paint}"/>
  </svg>
}

pub view Palette(colors: [Color]) {
  <div class="palette">
    for at, color in colors key at { <Swatch class="dab" color={color}/> }
  </div>
}
