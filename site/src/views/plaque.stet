// The sign in front of the exhibit.
import ../drawing/camera { Extent }
import ../drawing/figure { Figure }
import ../hall
import ../rules/stance { Mount }
import ../rules/words
import ./help { Help }

pub view Plaque(mount: Mount) {
  live species = words.species(mount)
  live extent = Extent(Figure(mount))

  // The hind legs get what's left after rounding, so that the two loads add up to the weight.
  live total_kg = words.whole_kilograms(mount.grams)
  live front_kg = words.whole_kilograms(mount.front_legs.load)

  <section class="plaque" aria-label="About this beast">
    <div>
      <h2>
        if hall.name_of(mount.design) is some(name) and name != @species.name { "{name} the " }
        {@species.name}
      </h2>
      <p class="meaning">"“The {@species.meaning}”"</p>
      <dl>
        <div><dt>"Length"</dt><dd>{words.meters(@extent.right - @extent.left)}</dd></div>
        <div><dt>"Height"</dt><dd>{words.meters(@extent.top)}</dd></div>
        <div><dt>"Backbones"</dt><dd>{mount.design.backbone_count()}</dd></div>
        <div><dt>"Weight alive"</dt><dd>{words.kilograms(mount.grams)}</dd></div>
      </dl>
      <p class="comparison">"That's about as heavy as {words.in_children(mount.grams)}."</p>
    </div>
    // This takes the focus from an offer, which goes as soon as it's pressed.
    <div class="stance" tabindex="-1">
      <h3 aria-live="polite">{words.verdict(mount)}</h3>
      <p class="reason">{words.reason(mount)}</p>
      if mount.stance is :four_legs(_) { <Help key={mount.design} mount={mount}/> }
      <Load
        label="Hind legs"
        kg={@total_kg - @front_kg}
        percent={100 * mount.hind_legs.load / mount.grams}
      />
      <Load label="Front legs" kg={@front_kg} percent={100 * mount.front_legs.load / mount.grams}/>
      if words.least_share(mount) is some(sentence) { <p class="least-share">{sentence}</p> }
    </div>
  </section>
}

view Load(label: Str, kg: Int, percent: Int) {
  <p class="load">
    <span>
      "{label} carry "
      <b>
        if kg == 0 { "nothing" } else { "{kg.with_commas()} kg" }
      </b>
    </span>
    <span class="bar"><span style.width="{percent}%"></span></span>
  </p>
}
