// The drawing of each kind of landmark, centered on its spot. All four of a kind look the same.
import ../rules/square { Kind }

pub view Figure(kind: Kind) {
  match kind {
    :fountain => <Fountain/>
    :clock => <StreetClock/>
    :pretzels => <PretzelStand/>
    :statue => <Statue/>
    :tree => <FirTree/>
    :carousel => <Carousel/>
    :balloons => <BalloonCart/>
  }
}

view Fountain() {
  <path d="M-30 10v7a30 11 0 0 0 60 0v-7z" fill="#7d86b8"/>
  <ellipse cy="10" rx="30" ry="11" fill="#c3c9ea"/>
  <ellipse cy="10" rx="25" ry="8" fill="#2f9be0"/>
  <path d="M-4 11l2 -16h4l2 16zM-12 -8h24q-2 7 -12 7t-12 -7z" fill="#dfe3f8"/>
  <g fill="none" stroke="#a5e4ff" stroke-width="2.4">
    <path d="M0 -9v-21M0 -12c-2 -22 -20 -20 -21 18M0 -12c2 -22 20 -20 21 18"/>
    <path d="M-11 -6q-3 5 -3 15M11 -6q3 5 3 15" stroke-dasharray="1 4"/>
  </g>
}

view StreetClock() {
  <path d="M-11 26l4 -9h4v-22h6v22h4l4 9z" fill="#8f9bd6"/>
  <path d="M-6 -32l6 -7l6 7z" fill="#8f9bd6"/>
  <circle cy="-16" r="16" fill="#fffaf0" stroke="#8f9bd6" stroke-width="4"/>
  <path d="M0 -28v1M12 -16h-1M0 -4v-1M-12 -16h1" stroke="#7b7596" stroke-width="2"/>
  <path d="M0 -23v7l-6 -9" fill="none" stroke="#221f3d" stroke-width="2.4"/>
}

view PretzelStand() {
  <rect x="-19" y="-2" width="38" height="16" fill="#ffdf9e"/>
  <path d="M-22 12h44v13h-44zM-21 -2h3v16h-3zM18 -2h3v16h-3z" fill="#96562b"/>
  <path d="M-26 3l5 -12h42l5 12z" fill="#fff3dc"/>
  <path d="M-26 3l5 -12h8l-3 12zM-5 3l1 -12h8l1 12zM16 3l-3 -12h8l5 12z" fill="#ee8a2f"/>
  <path
    d="M-9 -13L4 -28C11 -38 22 -27 14 -17C8 -10 -8 -10 -14 -17C-22 -27 -11 -38 -4 -28L9 -13"
    fill="none"
    stroke="#f0a64f"
    stroke-width="4.5"
  />
}

view Statue() {
  <path d="M-17 26v-6h5v-12h-2v-4h28v4h-2v12h5v6z" fill="#9aa0c4"/>
  <rect x="-6" y="11" width="12" height="6" fill="#6d7399"/>
  <path d="M-10 4l4 -26h11l5 26z" fill="#e6e9f7"/>
  <circle cy="-28" r="5" fill="#e6e9f7"/>
  <path d="M4 -20l9 -5l4 -11M-5 -20l-8 8l6 4" fill="none" stroke="#e6e9f7" stroke-width="4"/>
  <path d="M3 -19l-8 21M4 -9l-2 11" stroke="#b3b8d8" stroke-width="1.5"/>
}

view FirTree() {
  <rect x="-4" y="17" width="8" height="9" fill="#7a4a2a"/>
  <path d="M0 -31l14 19h-6l13 16h-7l12 15h-52l12 -15h-7l13 -16h-6z" fill="#2fae72"/>
  <path
    d="M-7 -15q8 4 14 -1M-12 -1q13 6 24 -2M-17 13q18 6 34 -2"
    fill="none"
    stroke="#fff1b8"
    stroke-width="3.4"
    stroke-dasharray="0 7"
  />
  <path d="M0 -40l2 5l5 1l-4 3l1 5l-4 -3l-4 3l1 -5l-4 -3l5 -1z" fill="#ffd166"/>
}

view Carousel() {
  <rect x="-24" y="-8" width="48" height="26" fill="#5b2a55"/>
  <ellipse cy="20" rx="29" ry="6" fill="#e6495f"/>
  <path d="M-24 -8v27M-12 -8v28M0 -8v29M12 -8v28M24 -8v27" stroke="#ffd166" stroke-width="1.6"/>
  <path
    d="M-17 13l1 -5h8l1 5M-8 8l2 -5l2 1M7 10l1 -5h8l1 5M16 5l2 -5l2 1"
    fill="none"
    stroke="#fff"
    stroke-width="3"
  />
  <path d="M-30 -8L0 -30L30 -8q-30 6 -60 0z" fill="#e6495f"/>
  <path d="M-19 -6L0 -30L-7 -5zM19 -6L0 -30L7 -5z" fill="#fff3ee"/>
  <path d="M0 -30v-9l9 3l-9 3" fill="#ffd166" stroke="#ffd166" stroke-width="1.4"/>
}

view BalloonCart() {
  <path d="M0 10l-15 -24M0 10l15 -24M0 10l-7 -36M0 10l8 -36" stroke="#d8d6ee"/>
  <ellipse cx="-8" cy="-28" rx="8.5" ry="10" fill="#b78cff"/>
  <ellipse cx="9" cy="-27" rx="8.5" ry="10" fill="#5fd4f4"/>
  <ellipse cx="-16" cy="-14" rx="8.5" ry="10" fill="#ff74c0"/>
  <ellipse cx="16" cy="-13" rx="8.5" ry="10" fill="#ff74c0"/>
  <ellipse cy="-14" rx="8.5" ry="10" fill="#ffe066"/>
  <rect x="-14" y="9" width="28" height="12" rx="2" fill="#8d63e6"/>
  <circle cx="-8" cy="23" r="4" fill="#e6e0ff"/>
  <circle cx="8" cy="23" r="4" fill="#e6e0ff"/>
}
