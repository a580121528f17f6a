// The sea, the island, and the things on its shore.

// This fills its parent, and loses its sides when that's narrow.
pub view Seascape() {
  <svg
    class="seascape"
    viewBox="0 0 1000 700"
    preserveAspectRatio="xMidYMid slice"
    aria-hidden="true"
  >
    <linearGradient id="sky" x2="0" y2="1">
      <stop stop-color="#a9dcec"/>
      <stop offset="1" stop-color="#fdf0d2"/>
    </linearGradient>
    <linearGradient id="sea" x2="0" y2="1">
      <stop stop-color="#2f93ab"/>
      <stop offset="0.4" stop-color="#5cc0c2"/>
    </linearGradient>
    <rect width="1000" height="126" fill="url(#sky)"/>
    <circle cx="560" cy="96" r="56" fill="#fff6cf" opacity="0.6"/>
    <circle cx="560" cy="96" r="36" fill="#ffe08a"/>
    <g class="clouds" fill="#fff" opacity="0.85">
      <Cloud x={60} y={56}/>
      <Cloud x={370} y={84}/>
      <Cloud x={740} y={74}/>
    </g>
    <path
      d="M10 126q30-30 58-16q26-22 66 16zM300 126q22-20 52-6l20 6zM630 126q20-26 44-12q16-6 30 12z"
      fill="#7fb2b4"
    />
    <path
      class="gulls"
      d="M440 44q7-8 13 0q6-8 13 0M476 60q5-6 9 0q4-6 9 0M676 42q6-7 11 0q5-7 11 0"
    />
    <rect y="125" width="1000" height="575" fill="url(#sea)"/>
    <path
      d="M520 134h80M532 144h56M546 154h28"
      stroke="#ffeeb0"
      stroke-width="3"
      stroke-linecap="round"
    />
    <path
      class="waves"
      d="M40 160q10-7 20 0t20 0M310 150q10-7 20 0t20 0M420 176q10-7 20 0t20 0M650 166q10-7 20 0t20 0M920 200q10-7 20 0t20 0M16 226q10-7 20 0t20 0M930 684q10-7 20 0t20 0M20 680q10-7 20 0t20 0"
    />
    <path class="surf" d={shore}/>
    <path d={shore} fill="#f8e7bb"/>
    <path d={meadow} fill="#bdd189" transform="translate(0 7)"/>
    <path d={meadow} fill="#dbe7a8"/>
    <path class="tufts" d={tufts}/>
  </svg>
}

const shore = "M22 430C6 320 60 232 130 196C190 166 270 186 350 204C460 226 560 196 680 214C800 230 920 240 966 330C1004 410 990 530 956 610C920 690 780 690 640 686C500 682 400 698 260 688C120 680 50 650 30 570C18 520 28 480 22 430Z"
const meadow = "M48 430C36 340 80 270 150 246C220 224 290 232 360 240C470 252 560 226 680 242C790 256 900 264 940 344C974 414 962 520 932 592C900 662 770 662 640 660C500 656 400 670 264 662C140 656 74 630 56 560C44 516 54 480 48 430Z"
const tufts = "M270 330l-5-11m5 11v-14m0 14l6-11M500 290l-5-11m5 11v-14m0 14l6-11M728 372l-5-11m5 11v-14m0 14l6-11M84 500l-5-11m5 11v-14m0 14l6-11M280 590l-5-11m5 11v-14m0 14l6-11M500 520l-5-11m5 11v-14m0 14l6-11M724 612l-5-11m5 11v-14m0 14l6-11M920 470l-5-11m5 11v-14m0 14l6-11"

view Cloud(x: Int, y: Int) {
  <path d="M{x} {y}a15 15 0 0 1 20-18a22 22 0 0 1 41-5a17 17 0 0 1 27 23z"/>
}

// The sailors' mail barrel, on its post.
pub view Barrel() {
  <svg class="barrel" viewBox="0 0 100 120" aria-hidden="true">
    <ellipse cx="50" cy="115" rx="22" ry="4" fill="#0002"/>
    <g stroke="#54341c" stroke-width="2.5" stroke-linejoin="round" stroke-linecap="round">
      <path d="M44 84h12v31h-12z" fill="#8a5a34"/>
      <path d="M27 30q-11 29 0 58h46q11-29 0-58z" fill="#c98b4e"/>
      <path d="M39 30q-6 29 0 58M50 30v58M61 30q6 29 0 58" fill="none" stroke-width="1.2"/>
      <path d="M24 39h52l1 6h-54zM23 74h54l-1 6h-52z" fill="#66767e"/>
      <path d="M50 14v-11l17 4l-17 5" fill="#f3c23c" stroke-width="2"/>
      <path d="M15 33l35-20l35 20z" fill="#d4553f"/>
      <path d="M36 51h28v18h-28z" fill="#fffaf0" stroke-width="1.8"/>
      <path d="M36 51l14 11l14-11" fill="none" stroke-width="1.8"/>
    </g>
  </svg>
}
