// What the museum writes about a beast.
import ./design { Design, Region }
import ./feet { spot_of }
import ./parts { Skull }
import ./stance { Mount, balance_before_leaning }

const visitor_grams = 35_000

pub fn whole_kilograms(grams: Size) -> Size { (grams + 500) / 1000 }

pub fn kilograms(grams: Size) -> Text {
  if grams < 9950 {
    "{(F64(grams) / 1000.0).to_fixed(1)} kg"
  } else {
    "{whole_kilograms(grams).with_commas()} kg"
  }
}

pub fn meters(centimeters: F64) -> Text { "{(centimeters / 100.0).to_fixed(1)} m" }

pub fn thickness(millimeters: Size) -> Text { "{millimeters / 10}.{millimeters % 10} cm thick" }

pub fn in_children(grams: Size) -> Text {
  ((grams + visitor_grams / 2) / visitor_grams).with_noun("child", "children")
}

pub data Species { name: Text, meaning: Text }

// The name is made of Greek and Latin words, as a real dinosaur's is.
pub fn species(mount: Mount) -> Species {
  (first, second, last) = (prefix(mount), root(mount.design.skull), epithet(mount))
  Species { name: "{first.0}{second.0} {last.0}", meaning: "{first.1} {second.1} {last.1}" }
}

fn prefix(mount: Mount) -> (Str, Str) {
  match mount.design.armor {
    :plates => ("Placo", "plated")
    :spikes => ("Acantho", "thorny")
    :studs => ("Nodo", "knobby")
    :bare if mount.design.length_of(:neck) >= 400.0 => ("Dolicho", "long")
    :bare if mount.grams >= 4_000_000 => ("Mega", "great")
    :bare if mount.grams < 500_000 => ("Micro", "little")
    :bare => ("Xeno", "strange")
  }
}

table root(skull: Skull) -> (Str, Str) {
  :hunter  => ("venator", "hunter")
  :fisher  => ("suchus", "crocodile")
  :grazer  => ("saurus", "lizard")
  :crested => ("lophus", "crest")
  :domed   => ("tholus", "dome")
  :horned  => ("ceratops", "horn-face")
}

fn epithet(mount: Mount) -> (Str, Str) {
  match mount.design.tail_tip {
    :spiked => ("spinicauda", "with a spiky tail")
    :club => ("claviger", "that carries a club")
    :mace => ("destructor", "that smashes things")
    :plain if mount.stance is :two_legs => ("bipes", "on two feet")
    :plain => ("quadrupes", "on four feet")
  }
}

// Names the backbone that has this index, counting from the skull. Returns none past the last one.
pub fn backbone(design: Design, index: Size) -> Text? {
  var number = index + 1
  for region in Region.all {
    if number <= design.bones_in(region) {
      ribs = if region == :back { ", with rib pair {number}" } else { "" }
      return "Backbone {index + 1} of {design.backbone_count()} is in the {region.name}{ribs}."
    }

    number -= design.bones_in(region)
  }

  none
}

pub fn verdict(mount: Mount) -> Str {
  if mount.stance is :two_legs { "Stands on two legs" } else { "Stands on four legs" }
}

// Explains a pair of legs that's thicker than its load would suggest.
pub fn least_share(mount: Mount) -> Str? {
  spec hind_carry_less = mount.hind_legs.load < mount.grams / 2
  spec front_carry_less = mount.stance is :four_legs(_) and mount.front_legs.load < mount.grams / 4
  claim (result == "Its hind legs are still built for half its weight.") == hind_carry_less
  claim (result == "Its front legs are still built for a quarter of its weight.")
    == front_carry_less
  claim (result is none) == not (hind_carry_less or front_carry_less)

  if mount.hind_legs.built_for > mount.hind_legs.load {
    "Its hind legs are still built for half its weight."
  } else if mount.front_legs.built_for > mount.front_legs.load {
    "Its front legs are still built for a quarter of its weight."
  } else {
    none
  }
}

pub fn balance_place(mount: Mount) -> Str {
  // The label never contradicts the plaque's verdict.
  claim (result == "over the hind feet") == (mount.stance is :two_legs)

  spec is_on_four = mount.stance is :four_legs(_)
  spec past_middle = mount.balance - mount.hind_feet.middle
  claim (result == "front of the hind feet")
    == (is_on_four and 0 < past_middle <= mount.hind_feet.ahead)
  claim (result == "back of the hind feet")
    == (is_on_four and -mount.hind_feet.behind <= past_middle <= 0)

  // Feet that the label puts the balance point on always carry some weight.
  claim if result is "over the hind feet" | "front of the hind feet" | "back of the hind feet" {
    mount.hind_legs.load > 0
  }

  claim if result == "over the front feet" { mount.front_legs.load > 0 }

  // The label and the post never disagree about whether the beast would tip.
  claim (result == "behind the feet" or result == "past the feet")
    == (mount.stance is :four_legs(fours) and fours.post is not none)

  :four_legs(fours) = mount.stance else return "over the hind feet"
  match spot_of(mount.balance, mount.hind_feet, fours.front_feet) {
    :behind => "behind the feet"
    :back_of_hind => "back of the hind feet"
    :front_of_hind => "front of the hind feet"
    :between => "between the feet"
    :on_front => "over the front feet"
    :past => "past the feet"
  }
}

// Says why it stands as it does.
pub fn reason(mount: Mount) -> Text {
  :four_legs(fours) = mount.stance else return reason_for_two_legs(mount)
  miss = "{fours.miss.abs().ceil_div(10)} cm"
  why = if fours.miss > 0 {
    "Even rearing up, its balance point is {miss} too far forward for two legs."
  } else {
    "Its balance point is {miss} too far back for two legs."
  }

  match spot_of(mount.balance, mount.hind_feet, fours.front_feet) {
    :behind => "{why} It would still tip backward, so a red post props it up."
    :back_of_hind | :front_of_hind => "{why} Two legs need it over the middle of the hind feet."
    :between | :on_front => why
    :past => "{why} It would still tip forward, so a red post props it up."
  }
}

fn reason_for_two_legs(mount: Mount) -> Text {
  // The end that's called heavy is the one that would sink, on a see-saw that pivots at the hips.
  claim if result.starts_with("It's a little tail-heavy") {
    balance_before_leaning(mount.design) < 0
  }

  claim if result.starts_with("It's a little front-heavy") {
    balance_before_leaning(mount.design) >= 0
  }

  lean = if mount.pose.tail_lift > 0.0 {
    "curls its tail up"
  } else if mount.pose.neck_lift > 0.0 {
    "rears up"
  } else {
    return "Its balance point is right over its hind feet. How far can you stretch its neck before it tips?"
  }

  remedy = "so it {lean} to bring its balance point over its hind feet."
  if balance_before_leaning(mount.design) < 0 {
    "It's a little tail-heavy, {remedy}"
  } else {
    "It's a little front-heavy, {remedy}"
  }
}
