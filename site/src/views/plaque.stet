// The sign in front of the exhibit.
import ../drawing/camera { Extent }
import ../drawing/figure { Figure }
import ../hall
import ../rules/stance { Legs, Mount }
import ../rules/words

pub view Plaque(mount: Mount) {
  live species = words.species(mount)
  live extent = Extent(Figure(mount))

  <section class="plaque" aria-label="About this beast">
    <div>
      <h2>
        if hall.name_of(mount.design) is some(name) and name != @species.name { "{name} the " }
        {@species.name}
      </h2>
      <p class="meaning">"“The {@species.meaning}”"</p>
      <dl>
        <div><dt>"Length"</dt><dd>{words.meters(@extent.right - @extent.left)}</dd></div>
        <div><dt>"Height"</dt><dd>{words.meters(@extent.top)}</dd></div>
        <div><dt>"Backbones"</dt><dd>{mount.design.backbone_count()}</dd></div>
        <div><dt>"Weight alive"</dt><dd>{words.kilograms(mount.grams)}</dd></div>
      </dl>
      <p class="comparison">"That's about as heavy as {words.in_children(mount.grams)}."</p>
    </div>
    <div>
      <h3 aria-live="polite">{words.verdict(mount)}</h3>
      <p class="reason">{words.reason(mount)}</p>
      <Load label="Hind legs" legs={mount.hind_legs} total={mount.grams}/>
      <Load label="Front legs" legs={mount.front_legs} total={mount.grams}/>
    </div>
  </section>
}

view Load(label: Str, legs: Legs, total: Int) {
  <p class="load">
    <span>
      "{label} carry "
      <b>
        if legs.load == 0 { "nothing" } else { {words.kilograms(legs.load)} }
      </b>
    </span>
    <span class="bar"><span style.width="{100 * legs.load / total}%"></span></span>
  </p>
}
