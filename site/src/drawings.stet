// Pictures that only repeat what the words beside them say, so screen readers skip them.
import ../../share/corners { Level }

// A patch of bedding. It has a heap of scraps, or a few with worms at work, just a worm, or the
// hole that food was dug out of.
pub view Soil(level: Level) {
  <svg class="soil" viewBox="0 0 160 64" aria-hidden="true" data-level={level.name}>
    match level {
      :untouched => {
        <Leaf x={34} y={30} turn={-25}/>
        <Peel x={62} y={44} turn={10}/>
        <Rind x={82} y={22} turn={-12}/>
        <Carrot x={104} y={46} turn={-20}/>
        <Leaf x={124} y={24} turn={35}/>
        <Carrot x={52} y={14} turn={15}/>
        <Crumbs/>
      }
      :partly_eaten => {
        <Peel x={70} y={36} turn={-15}/>
        <Leaf x={102} y={22} turn={40}/>
        <Crumbs/>
        <path class="little-worm" d="M20 26q7-12 14-1t14 2"/>
        <path class="little-worm" d="M142 40q-7 13-14 3t-15-1"/>
      }
      :gone => <path class="little-worm" d="M54 36q8-15 17-2t18 0 17-4"/>
      :taken_out => {
        <ellipse cx="72" cy="42" rx="34" ry="12" fill="#1c130e" stroke="#7a5a43" stroke-width="3"/>
        <Trowel/>
      }
    }
  </svg>
}

view Leaf(x: Int, y: Int, turn: Int) {
  <g transform="translate({x} {y}) rotate({turn})">
    <path d="M-16 0q14-16 32 0q-18 16-32 0z" fill="#7fb24a"/>
    <path d="M-19 0h28" stroke="#d3ecab" stroke-width="1.5" stroke-linecap="round"/>
  </g>
}

view Peel(x: Int, y: Int, turn: Int) {
  <path
    transform="translate({x} {y}) rotate({turn})"
    d="M-19-7q19 12 38-2q-3 18-19 18t-19-16z"
    fill="#f2cf5b"
  />
}

view Rind(x: Int, y: Int, turn: Int) {
  <path
    transform="translate({x} {y}) rotate({turn})"
    d="M-15-7h30a15 15 0 0 1-30 0z"
    fill="#ea6a62"
    stroke="#a9d178"
    stroke-width="2.5"
    stroke-linejoin="round"
  />
}

view Carrot(x: Int, y: Int, turn: Int) {
  <path
    transform="translate({x} {y}) rotate({turn})"
    d="M-13-6l28 6l-28 6q-5-6 0-12z"
    fill="#ee8f3b"
  />
}

view Trowel() {
  <g transform="translate(100 26) rotate(-35)">
    <path d="M-26 0q10-12 28-9v18q-18 3-28-9z" fill="#c9d1d6"/>
    <path d="M4 0h22" stroke="#d9a066" stroke-width="6" stroke-linecap="round"/>
  </g>
}

view Crumbs() {
  <g fill="#efe2c8">
    <circle cx="32" cy="50" r="2.5"/>
    <circle cx="88" cy="55" r="2"/>
    <circle cx="134" cy="56" r="2.5"/>
    <circle cx="108" cy="8" r="1.8"/>
  </g>
}
