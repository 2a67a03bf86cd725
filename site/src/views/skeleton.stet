// Paints a Figure, from its far side to its near side, in centimeters.
import ../drawing/backbones { DrawnBackbone, RibPair }
import ../drawing/casts { Cast }
import ../drawing/figure { Figure }
import ../drawing/limbs { DrawnLeg }
import ../drawing/outline { coordinates, path }
import ../drawing/silhouette
import ../rules/fittings { Fitting }

pub view Skeleton(figure: Figure) {
  <OtherBones figure={figure}/>
  <Backbones figure={figure}/>
}

// `lit` and `on.point` name a backbone by its index.
pub view OtherBones(figure: Figure, lit: Size? = none, on.point: Size) {
  if figure.post_top() is some(top) {
    <path class="post" d="M{coordinates(top)}V-3h-25h50"/>
  }
  <g class="bones">
    <g class="far"><Leg drawn={figure.hind.far}/><Leg drawn={figure.front.far}/></g>
    <g class="armor">
      for i, piece in figure.armor key i {
        <Fitted fitting={piece} cast={casts.armor(figure.design.armor)}/>
      }
    </g>
    <g class="tail-tip">
      <Fitted fitting={figure.tail_tip} cast={casts.tail_tip(figure.design.tail_tip)}/>
    </g>
    for i, bone in figure.pelvis key i { <path class="pelvis" d={path(bone)}/> }
    <g class="skull"><Fitted fitting={figure.skull} cast={casts.skull(figure.design.skull)}/></g>
    for i, drawn in figure.backbones key i {
      if drawn.ribs is some(pair) {
        <Ribs pair={pair} is_lit={lit == i} on.point={on.point(i)}/>
      }
    }
    <path class="shoulder-blade" d={path(figure.shoulder_blade)}/>
    <g class="near"><Leg drawn={figure.hind.near}/><Leg drawn={figure.front.near}/></g>
  </g>
}

// These go over all the rest, so that every one can be counted.
pub view Backbones(figure: Figure, lit: Size? = none, on.point: Size) {
  <g class="bones">
    for i, drawn in figure.backbones key i {
      <Backbone drawn={drawn} is_lit={lit == i} on.point={on.point(i)}/>
    }
  </g>
}

view Ribs(pair: RibPair, is_lit: Bool, on.point) {
  <g class="rib-pair" class.lit={is_lit} on.pointerenter={on.point()}>
    <path class="rib far" d={path(pair.far.outline())}/>
    <path class="rib" d={path(pair.near.outline())}/>
  </g>
}

view Backbone(drawn: DrawnBackbone, is_lit: Bool, on.point) {
  <g class="backbone in-{drawn.bone.region.name}" class.lit={is_lit} on.pointerenter={on.point()}>
    <path class="vertebra" d={path(drawn.outline)}/>
  </g>
}

view Leg(drawn: DrawnLeg) {
  <g class="leg-{drawn.leg.pair.name}">
    for i, bone in drawn.bones() key i { <path d={path(bone)}/> }
  </g>
}

pub view Flesh(figure: Figure) {
  <g class="flesh">
    for i, outline in silhouette.outlines(figure) key i { <path d={path(outline)}/> }
    <g class="head"><Fitted fitting={figure.skull} cast={casts.skull(figure.design.skull)}/></g>
  </g>
}

view Fitted(fitting: Fitting, cast: Cast) {
  <g transform="translate({coordinates(fitting.base)}) rotate({-fitting.angle}) scale({fitting.size / 100.0})">
    <Casting cast={cast}/>
  </g>
}

pub view Casting(cast: Cast) {
  <path class="far" d={cast.behind}/>
  <g transform="rotate({cast.gape} 5 10)">
    <path class="teeth" d={cast.jaw_teeth}/>
    <path d={cast.jaw}/>
  </g>
  <path class="teeth" d={cast.teeth}/>
  <path class="cast" d={cast.bone}/>
  <path class="holes" d={cast.holes}/>
  <path d={cast.horns}/>
  <path class="grooves" d={cast.grooves}/>
}
