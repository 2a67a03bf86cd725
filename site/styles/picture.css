/* The hall is dimly lit in light mode and dark mode alike. */
:root {
  --lit-wall: #23585b;
  --dim-wall: #0e272d;
  --floor: #1c1715;
  --wood: #6b4a30;
  --bone: #f1e3c2;
  --far-bone: #ad9a76;
  --bone-edge: #43301c;
  --brass: #f0c56a;
  --balance: #4fe3c1;
  --flesh: #c8603c;
  --chalk: #f6efdf;
}

.exhibit { display: block; width: 100%; }
.lit-wall { stop-color: var(--lit-wall); }
.dim-wall { stop-color: var(--dim-wall); }
.arch { fill: #00000012; stroke: #ffffff0a; stroke-width: 8; }
.floor { fill: var(--floor); }
.floor-edge { fill: var(--wood); }

.bones {
  fill: var(--bone);
  stroke: var(--bone-edge);
  stroke-width: var(--line, 0.8);
  stroke-linejoin: round;
}

.bones path { vector-effect: non-scaling-stroke; }
.bones .far { fill: var(--far-bone); }
.bones .pelvis { fill: #dcc9a0; }
.bones .teeth { fill: #fffdf5; stroke-width: 0.3; }
.bones .holes { fill: #2b2a24; }
.bones .grooves { fill: none; stroke-linecap: round; opacity: 0.5; }
.bones .lit { fill: #ffb020; --far-bone: #d98500; }
.armor, .tail-tip { fill: #e3bd86; }
.armor > :nth-child(even) { fill: #cda068; }

.flesh { fill: var(--flesh); opacity: 0.75; }
.flesh .head { stroke: var(--flesh); stroke-width: 7; stroke-linejoin: round; }

.visitor { stroke-linecap: round; stroke-linejoin: round; }
.visitor .trousers { stroke: #6f9bd1; stroke-width: 9; }
.visitor .sleeve { fill: none; stroke: #f4b62f; stroke-width: 8; }
.visitor .coat { fill: #f4b62f; }
.visitor .shoes, .visitor .backpack { fill: #e0593f; }
.visitor .skin { fill: #c98d62; }
.visitor .hair { fill: #5a3118; }

.caption text { text-anchor: middle; }
.caption .title { fill: var(--brass); font: 700 21px var(--font-heading); }
.caption .detail, .ruler text { fill: var(--chalk); font-size: 17px; }
.caption line { stroke: var(--brass); opacity: 0.6; }
.caption circle { fill: var(--brass); stroke: var(--bone-edge); }

.caption, .balance, .number-tag, .near, .shoulder-blade { pointer-events: none; }
.number-tag path { fill: #ffb020; stroke: var(--bone-edge); }
.number-tag text { fill: #241503; font-size: 22px; font-weight: 700; text-anchor: middle; }

.balance { fill: var(--balance); }
.balance circle { fill: #10262b; stroke: var(--balance); stroke-width: 3; }
.plumb-line { stroke: var(--balance); stroke-width: 2.5; stroke-dasharray: 7 5; }
.footprint { fill: var(--balance); }

.post {
  fill: none;
  stroke: #e5533d;
  stroke-width: 4;
  stroke-linecap: round;
  vector-effect: non-scaling-stroke;
}

.stripes { stroke: #ffffff22; stroke-width: 14; }
.ruler path { fill: none; stroke: var(--chalk); stroke-width: 2; }

@media screen and (width < 68rem) {
  .exhibit { --line: 0.5; }
  .caption .title { font-size: 26px; }
  .caption .detail, .ruler text { font-size: 22px; }
}
