// The room, and the child who has come to look.
import ../drawing/camera { floor, height, width }

pub view Room() {
  <defs>
    <radialGradient id="spotlight" cx="0.5" cy="0.55" r="0.7">
      <stop offset="0" class="lit-wall"/>
      <stop offset="1" class="dim-wall"/>
    </radialGradient>
  </defs>
  <rect width={width} height={height} fill="url(#spotlight)"/>
  for bay in 0..5 {
    <path class="arch" d="M{35 + 240 * bay} {floor}V190a85 85 0 0 1 170 0V{floor}"/>
  }
}

pub view Floor() {
  <rect class="floor" y={floor} width={width} height={height - floor}/>
  <rect class="floor-edge" y={floor} width={width} height="14"/>
}

// She's drawn in centimeters, and is 140 tall.
pub view Visitor(x: F64) {
  <g class="visitor" transform="translate({x} 0)">
    <path class="trousers" d="M-4-62L-6-7M5-62L8-7"/>
    <path class="shoes" d="M-1 0v-7h-9q-8 2-8 7ZM13 0v-7h-9q-7 2-7 7Z"/>
    <rect class="backpack" x="8" y="-106" width="15" height="32" rx="6"/>
    <path class="sleeve" d="M-5-103L-21-108L-32-121"/>
    <circle class="skin" cx="-35" cy="-125" r="4"/>
    <path class="coat" d="M-9-110Q1-115 10-110L15-58H-14Z"/>
    <circle class="skin" cx="0" cy="-125" r="12.5"/>
    <path
      class="hair"
      d="M-11-133Q-7-140 1-140Q11-140 14-131Q25-133 24-113Q17-116 14-125Q13-116 7-114Q2-122 2-130Z"
    />
    <circle class="hair" cx="-7" cy="-127" r="1.4"/>
  </g>
}
