// The sailors and their ships. Each one's colors are in styles/jetty.css.
import ../rules/sailors { Sailor }

pub view Ship(sailor: Sailor) {
  <svg class="ship sailor-{sailor.name}" viewBox="0 0 160 140" aria-hidden="true">
    <g stroke="#3d2a1a" stroke-width="2" stroke-linejoin="round" stroke-linecap="round">
      <path d="M84 108V8M132 104l24-12" stroke-width="3"/>
      <path class="coat" d="M84 8l-20 5l20 6z"/>
      <path d="M79 22C50 40 34 68 28 96H79C72 72 72 46 79 22Z" fill="#fffaf0"/>
      <path class="coat" d="M44 57H74.2Q74 66 75 73H35Z" stroke="none"/>
      <path d="M79 22C50 40 34 68 28 96H79C72 72 72 46 79 22Z" fill="none"/>
      <path d="M89 20C116 36 138 62 150 92L92 96C100 70 98 44 89 20Z" fill="#fbeccb"/>
      <path d="M14 100Q76 112 142 100Q134 124 116 130H36Q18 122 14 100Z" fill="#7c4a28"/>
      <path class="coat" d="M14 100Q76 112 142 100L139 108Q76 120 17 108Z"/>
    </g>
    <path
      d="M6 131q10-8 19 0t19 0t19 0t19 0t19 0t19 0t19 0"
      fill="none"
      stroke="#e4fbf7"
      stroke-width="5"
      stroke-linecap="round"
    />
  </svg>
}

pub view Face(sailor: Sailor) {
  <svg class="face sailor-{sailor.name}" viewBox="0 0 120 120" aria-hidden="true">
    <rect width="120" height="120" fill="#cdebee"/>
    <g stroke="#33291f" stroke-width="1.8" stroke-linejoin="round" stroke-linecap="round">
      <path class="hair" d={hair_behind(sailor)}/>
      <path class="coat" d="M14 124C16 98 40 92 60 92S104 98 106 124Z"/>
      <path class="skin" d="M51 80V94Q60 104 69 94V80Z"/>
      <ellipse class="skin" cx="60" cy="60" rx="23" ry="26"/>
      <Headgear sailor={sailor}/>
      <path d="M51 59v2M69 59v2" stroke-width="3.6"/>
      <path d="M60 62q4 6-1 7M52 74q8 7 16 0" fill="none"/>
    </g>
  </svg>
}

table hair_behind(sailor: Sailor) -> Str {
  :marguerite        => "M36 46C20 54 26 66 28 70C22 86 42 92 48 84H72C78 92 98 86 92 70C94 66 100 54 84 46Z"
  :nkechi            => "M36 40C18 46 20 78 38 80H82C100 78 102 46 84 40Z"
  :yara              => "M60 26C26 26 28 70 24 104H96C92 70 94 26 60 26Z"
  :pim               => "M38 44L28 58L38 60L34 68H86L82 60L92 58L82 44Z"
  :tobiah or :anselm => "M38 42C28 48 30 66 40 68H80C90 66 92 48 82 42Z"
}

view Headgear(sailor: Sailor) {
  match sailor {
    :marguerite => {
      <path class="coat" d="M35 54C32 22 88 22 85 54Q60 38 35 54ZM82 38l16-10l-1 14l9 6l-20 2z"/>
      <path d="M48 38h0M61 35h0M73 39h0" stroke="#fff" stroke-width="4"/>
    }
    :tobiah => {
      <path class="hair" d="M37 62C32 112 88 112 83 62Q76 72 60 69Q44 72 37 62Z"/>
      <path class="coat" d="M38 42C38 16 82 16 82 42L98 56Q60 40 22 56Z"/>
    }
    :nkechi => {
      <path d="M37 42L30 28Q60 12 90 28L83 42Z" fill="#fffaf0"/>
      <path class="coat" d="M37 40H83L86 50Q60 56 34 50Z"/>
      <path d="M60 30h0M36 72h0M84 72h0M48 110h0M72 110h0" stroke="#f3c23c" stroke-width="7"/>
    }
    :pim => {
      <circle cx="60" cy="17" r="7" fill="#fffaf0"/>
      <path class="coat" d="M37 44C36 14 84 14 83 44Z"/>
      <path d="M35 41Q60 34 85 41V50Q60 43 35 50Z" fill="#fffaf0"/>
      <path d="M44 68h0M48 70h0M72 70h0M76 68h0" stroke="#b3562f" stroke-width="2.2"/>
    }
    :yara => {
      <path class="hair" d="M36 62C30 20 90 20 84 62Q68 54 60 40Q52 54 36 62Z"/>
      <path d="M80 32a9 9 0 1 0 9 12a8 8 0 0 1-9-12z" fill="#f6d46a"/>
    }
    :anselm => {
      <path class="coat" d="M30 98Q34 84 46 86Q60 104 74 86Q86 84 90 98Q60 118 30 98Z"/>
      <path
        d="M44 60a7 7 0 1 0 14 0a7 7 0 1 0-14 0M62 60a7 7 0 1 0 14 0a7 7 0 1 0-14 0M58 59h4"
        fill="#fff6"
      />
    }
  }
}
