// The worm whose face gives the board's answer at a glance.

pub type Mood = hungry | content | asleep

pub view Mascot(mood: Mood) {
  <svg class="mascot" viewBox="0 0 220 127" aria-hidden="true" data-mood={mood.name}>
    <g class="mascot-body">
      <path class="mascot-skin" d="M34 116c2-42 42-42 46-12s48 26 54-6c3-16 0-34 8-50"/>
      <path class="mascot-band" d="M120 88q14 9 28 3M122 78q13 8 28 3"/>
      <circle cx="146" cy="40" r="24" fill="#ec9a94"/>
      <circle cx="130" cy="46" r="4.5" fill="#e07470"/>
      <circle cx="163" cy="46" r="4.5" fill="#e07470"/>
      <Face mood={mood}/>
    </g>
    <path d="M4 128q6-22 44-20t62 2 64-2 42 20z" fill="#5b4030"/>
    <path d="M192 112q-2-14 2-22" stroke="#6c9e3c" stroke-width="2.5" fill="none"/>
    <path d="M194 92q4-14 18-12q-2 14-18 12zM193 98q-4-12-16-10q2 12 16 10z" fill="#7fb24a"/>
  </svg>
}

view Face(mood: Mood) {
  if mood is :asleep {
    <path class="mascot-line" d="M133 36q4 5 9 0M151 36q4 5 9 0M143 49h7"/>
    <path class="mascot-snore" d="M178 24h9l-9 10h9M194 6h12l-12 14h12"/>
  } else {
    <circle cx="138" cy="35" r="3.2" fill="#38271d"/>
    <circle cx="155" cy="35" r="3.2" fill="#38271d"/>
    if mood is :hungry {
      <path d="M138 44h17q0 13-8.5 13t-8.5-13z" fill="#6b2327"/>
    } else {
      <path class="mascot-line" d="M140 46q6.5 7 13 0"/>
    }
  }
}
