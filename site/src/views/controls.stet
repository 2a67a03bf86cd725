// The sliders, and the drawers of spare parts.
import widgets/tabs
import ../bench
import ../drawing/casts { Cast }
import ../rules/design { Design }
import ../rules/drawers { Drawer, Group }
import ../rules/examples
import ../rules/parts { Armor, Skull, TailTip }
import ../rules/point { Point }
import ../rules/words
import ./name_form { NameForm }
import ./portrait { Portrait }
import ./skeleton { Casting }
import ./slider { Slider }

pub view Controls() {
  var drawer = Drawer.stretch

  <section class="controls" aria-label="Design your beast">
    // This is for a phone, where the plaque is out of sight. A screen reader hears the plaque's.
    <p class="verdict" aria-hidden="true">{words.verdict(bench.mount)}</p>
    <div class="cabinet">
      <tabs.Tabs
        id="drawers"
        aria-label="What to change"
        items={Drawer.all}
        selected={@drawer}
        on.select={@drawer = value}
      >
        view label(item) { {item.label} }
      </tabs.Tabs>
      <tabs.Panel id="drawers">
        match @drawer {
          :stretch => <Sliders drawer={:stretch}/>
          :body => {
            <Sliders drawer={:body}/>
            <p class="muted">
              "Each back bone carries one pair of ribs. Longer ribs hold a bigger belly, and bigger armor too."
            </p>
          }
          :parts => <Parts design={bench.design}/>
          :ideas => <Ideas/>
        }
      </tabs.Panel>
      <NameForm/>
    </div>
  </section>
}

view Sliders(drawer: Drawer) {
  for group in Group.all if group.drawer == drawer {
    <fieldset>
      <legend>{group.title}</legend>
      for dial in group.dials { <Slider dial={dial}/> }
    </fieldset>
  }
}

view Parts(design: Design) {
  <fieldset>
    <legend>{Group.skull.title}</legend>
    <div class="choices skulls">
      for skull in Skull.all {
        <Choice
          label={skull.label}
          cast={casts.skull(skull)}
          center={Point(33.0, -9.0)}
          aria-pressed={skull == design.skull}
          on.click={bench.redesign(Design { ..bench.design, skull })}
        />
      }
    </div>
    for dial in Group.skull.dials { <Slider dial={dial}/> }
  </fieldset>
  <fieldset>
    <legend>"Armor"</legend>
    <div class="choices">
      for armor in Armor.all {
        <Choice
          label={armor.label}
          cast={casts.armor(armor)}
          center={Point(0.0, -66.0)}
          aria-pressed={armor == design.armor}
          on.click={bench.redesign(Design { ..bench.design, armor })}
        />
      }
    </div>
  </fieldset>
  <fieldset>
    <legend>"End of the tail"</legend>
    <div class="choices">
      for tail_tip in TailTip.all {
        <Choice
          label={tail_tip.label}
          cast={casts.tail_tip(tail_tip)}
          center={Point(-22.0, -18.0)}
          aria-pressed={tail_tip == design.tail_tip}
          on.click={bench.redesign(Design { ..bench.design, tail_tip })}
        />
      }
    </div>
  </fieldset>
}

view Choice(label: Str, cast: Cast, center: Point, ...button) {
  <button type="button" class="choice" ...>
    <svg class="bones" viewBox="{center.x - 76.0} {center.y - 54.0} 152 108" aria-hidden="true">
      <Casting cast={cast}/>
      if cast.bone.is_empty() {
        <circle class="nothing" cx={center.x} cy={center.y} r="26"/>
      }
    </svg>
    {label}
  </button>
}

view Ideas() {
  <fieldset>
    <legend>"Start from one of these"</legend>
    <div class="choices ideas">
      for example in examples.all {
        <button
          type="button"
          class="choice"
          aria-pressed={example.design == bench.design}
          on.click={bench.start_from(example.design)}
        >
          <Portrait design={example.design}/>
          {example.label}
        </button>
      }
    </div>
  </fieldset>
}
