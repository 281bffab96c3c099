// The van on the road. Whatever is put inside a Scene rides on its roof.
import ../../share/game { max_players }

pub view Scene(riders: Int, is_moving: Bool = false, bumps: Int = 0, children: view()) {
  <div class="scene" class.moving={is_moving}>
    <Landscape/>
    // A change of class is what starts the jolt again.
    <div class="van" class.odd-bump={bumps % 2 == 1} class.even-bump={bumps > 0 and bumps % 2 == 0}>
      children()
      <Van riders={riders}/>
    </div>
  </div>
}

// The van before it's loaded.
pub view Driveway(riders: Int) {
  <Scene riders={riders}><div class="open-sky"></div></Scene>
}

// Each layer is drawn twice over, side by side, so that it can scroll without a seam.
view Landscape() {
  <div class="sun"></div>
  <svg class="layer peaks" viewBox="0 0 200 20" preserveAspectRatio="none" aria-hidden="true">
    <path d="M0 12l12-7 8 4 13-9 15 12 10-5 12 7 16-11 14 9 12-7 8 4 13-9 15 12 10-5 12 7 16-11 14 9V20H0z"/>
  </svg>
  <svg class="layer hills" viewBox="0 0 200 20" preserveAspectRatio="none" aria-hidden="true">
    <path d="M0 8q15-12 30-3t35 4q25 8 35-1q15-12 30-3t35 4q25 8 35-1V20H0z"/>
  </svg>
  <div class="layer road"></div>
}

view Van(riders: Int) {
  <svg class="body" viewBox="0 0 600 160" aria-hidden="true">
    <path class="outlined" d="M60 0v10M280 0v10M500 0v10" style.stroke-width="10"/>
    <path class="outlined" fill="#fff4dc" d="M40 8H530q32 0 44 30l14 40H10V38Q10 8 40 8z"/>
    <path class="outlined" fill="#1f9d94" d="M10 74H587q3 10 3 24v30H10z"/>
    <path
      class="outlined"
      fill="none"
      d="M232 74v54M450 74v54M420 88h16M464 88h16M28 92h36M28 101h36"
    />
    <ellipse class="outlined" fill="#ffe58a" cx="586" cy="96" rx="8" ry="11"/>
    <rect class="outlined" fill="#e5484d" x="5" y="84" width="9" height="20" rx="4"/>
    <rect class="outlined" fill="#e7e2d8" x="2" y="120" width="596" height="11" rx="5"/>
    for seat in 0..max_players { <VanWindow seat={seat} is_taken={seat < riders}/> }
    <Wheel x={125}/>
    <Wheel x={505}/>
  </svg>
}

view VanWindow(seat: Int, is_taken: Bool) {
  <g class="seat-{seat}" transform="translate({458 - seat * 107} 20)">
    <rect class="outlined" fill="#cfeaf3" width="92" height="45" rx="10"/>
    if is_taken {
      <path class="rider" d="M26 44V27a20 20 0 0 1 40 0V44z"/>
      <circle fill="white" cx="45" cy="23" r="3"/>
      <circle fill="white" cx="57" cy="23" r="3"/>
      <path
        fill="none"
        stroke="white"
        stroke-width="2.5"
        stroke-linecap="round"
        d="M44 32q7 6 14 0"
      />
    }
  </g>
}

view Wheel(x: Int) {
  <g transform="translate({x} 130)">
    <circle class="outlined" fill="#2b2622" r="28"/>
    <circle fill="#fff4dc" r="16"/>
    <path class="outlined spokes" d="M-10 0H10M0-10V10"/>
  </g>
}
