// An island's rubber stamp. Its name decides its shape, its ink and how crookedly it lands.
import ../rules/isles { Isle }

table Border | outline: Str {
  ring       | "M0-46A46 46 0 1 1 0 46A46 46 0 1 1 0-46Z"
  ticket     | "M-38-38H38A8 8 0 0 0 46-30V30A8 8 0 0 0 38 38H-38A8 8 0 0 0-46 30V-30A8 8 0 0 0-38-38Z"
  octagon    | "M-20-45H20L45-20V20L20 45H-20L-45 20V-20Z"
  arch       | "M-44 42V-4A44 42 0 0 1 44-4V42Z"
}

pub view Stamp(isle: Isle) {
  live words = isle.words()
  live outline = Border.all[isle.last % Border.all.size].outline

  <svg
    class="stamp ink-{isle.middle % 5}"
    viewBox="-52 -52 104 104"
    role="img"
    aria-label={isle.name()}
  >
    <g transform="rotate({isle.first - 15})">
      <path d={@outline} stroke-width="2.6"/>
      <path d={@outline} transform="scale(0.9)"/>
      <text y="-15">{@words[0]}</text>
      <text y="4" class="middle">{@words[1]}</text>
      <text y="19">{@words[2]}</text>
      <path d="M-15 28q4-5 7.5 0t7.5 0t7.5 0t7.5 0" stroke-width="1.6"/>
    </g>
  </svg>
}

// The page never writes an island twice in a route, but a code that's made by hand can.
pub view Stamps(route: [Isle]) {
  <ol class="stamps" aria-label="Islands visited">
    for position, isle in route key position { <li><Stamp isle={isle}/></li> }
  </ol>
}
