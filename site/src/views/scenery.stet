// The land that the map is drawn on, 900 units by 560. None of it affects the game.

const coast =
  "M900 130C840 170 872 230 846 280C826 330 862 380 822 430C790 470 806 520 770 560H900Z"

const river = "M190 40C215 110 320 90 335 170S350 260 440 300S520 290 600 290S740 370 850 355"

const peaks = [
  (120, 85, 1.3), (50, 120, 1.1), (190, 70, 0.9), (105, 160, 0.8), (35, 200, 0.6), (580, 62, 0.8),
  (635, 55, 0.6), (330, 50, 0.6),
]

const pines = [
  (690, 45), (835, 50), (858, 72), (822, 84), (40, 370), (62, 352), (215, 525), (240, 512),
  (262, 530), (255, 262), (277, 274), (540, 528), (565, 535), (440, 372), (462, 380), (470, 175),
]

const waves = [(872, 250), (868, 410), (838, 480), (868, 515), (815, 540)]

pub view Scenery() {
  <g aria-hidden="true" stroke-linecap="round" stroke-linejoin="round">
    <rect width="900" height="560" fill="#f1e9cc"/>
    <path d="M0 0H900V110C760 170 660 70 520 110S300 60 230 150S90 230 0 260Z" fill="#e4e3bd"/>
    <path d="M0 330C110 330 150 440 300 470S600 420 810 450V560H0Z" fill="#e4e3bd"/>
    <path d={river} fill="none" stroke="#c0dbd8" stroke-width="10"/>
    <path d={coast} fill="#c0dbd8"/>
    <path d="M305 505C300 478 350 470 380 486S395 535 352 535S308 525 305 505Z" fill="#c0dbd8"/>
    for step in 0..4 {
      <path
        d="M12 {470 + 18 * step}q26 -14 {46 + 3 * step} 6"
        fill="none"
        stroke="#bcc790"
        stroke-width="5"
      />
    }
    for i, (x, y) in waves key i {
      <path d="M{x} {y}q5 -6 10 0t10 0" fill="none" stroke="#8fb9b8" stroke-width="1.5"/>
    }
    for i, (x, y, scale) in peaks key i {
      <g transform="translate({x} {y}) scale({scale})">
        <path d="M-48 0Q-22 -14 -10 -46Q0 -64 10 -46Q22 -14 48 0Z" fill="#b4c1a2"/>
        <path d="M0 -55Q6 -54 10 -46Q22 -14 48 0H10Q12 -28 0 -55Z" fill="#9bae92"/>
      </g>
    }
    for i, (x, y) in pines key i {
      <path d="M{x} {y - 22}l7 11h-3l6 10h-20l6 -10h-3Z" fill="#a9ba8b"/>
    }
  </g>
}
