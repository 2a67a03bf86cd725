// Chooses two legs or four, and sizes the legs to suit.
import ./balance {
  Lump, Part, balance_of, can_carry, most_lumps, thickness_for, tipping, weight_of,
}
import ./design { Design }
import ./feet { Footing, Spot, load_on_front_feet, spot_of }
import ./flesh
import ./point { Millimeters, absurd_measure, to_mm }
import ./spine { Pose, lay_out, shoulder_socket }

// `miss` is how far out of the hind feet's reach the balance point stayed, in the best two-legged
// pose. It's negative if it stayed behind them. `post` is where the museum has to add a steel post,
// if even four feet can't stop the beast from tipping.
pub data AllFours { front_feet: Footing, miss: Int, post: Int? }

pub type Stance = two_legs | four_legs(AllFours)

// What a pair of legs carries and what it's built for, in grams, and how thick its bones are, in
// millimeters.
pub type Legs {
  pub readonly load: Size,
  pub readonly built_for: Size,
  pub readonly thickness: Size,
}
  claim can_carry(@thickness, @load) and can_carry(@thickness, @built_for)

// The claims have their own words for a step and for a balance point. Keep these apart from the
// code's, so that one slip can't change both.

// A step is a quarter of the leg's length forward, or 15% of it back.
spec fn is_within_a_step(design: Design, millimeters: Int) -> Bool {
  leg = 10 * design.hind_leg_length
  -15 * leg <= 100 * millimeters <= 25 * leg
}

// How far a place is beyond a step, which is negative if it's behind one.
spec fn beyond_a_step(design: Design, millimeters: Int) -> Int {
  leg = 10 * design.hind_leg_length
  max(millimeters - 25 * leg / 100, 0) + min(millimeters + 15 * leg / 100, 0)
}

spec fn balances_at(design: Design, pose: Pose, pivot: Int) -> Bool {
  lumps = flesh.weigh(design, pose, lay_out(design, pose))
  tipping(lumps, pivot) >= 0 and tipping(lumps, pivot + 1) < 0
}

// A beast as it stands in the hall. Only this file can make one. `upright_pose` is its pose on two
// legs, or the one that came closest.
pub type Mount {
  pub readonly design: Design,
  pub readonly pose: Pose,
  pub readonly upright_pose: Pose,
  pub readonly stance: Stance,
  pub readonly grams: Size where it > 0,
  pub readonly balance: Int,
  pub readonly hind_feet: Footing,
  pub readonly hind_legs: Legs,
  pub readonly front_legs: Legs,
}
  claim @grams == weight_of(lumps_of(@design, @pose))
  claim @balance == balance_in(@design, @pose)
  claim balances_at(@design, @pose, @balance)
  // It stands on two legs only with its balance point over the very middle of its hind feet.
  claim if @stance is :two_legs { @balance == @hind_feet.middle }
  // On four, it missed that by a distance that the plaque can give.
  claim if @stance is :four_legs(fours) { 0 < fours.miss.abs() <= 1_000_000 }
  // The upright pose is the one that it stands in, or the one that missed by that much.
  claim if @stance is :two_legs { identical(@upright_pose, @pose) }
  claim if @stance is :four_legs(fours) {
    fours.miss == beyond_a_step(@design, balance_in(@design, @upright_pose))
  }
  // It doesn't topple from four: there's a foot or a post on each side of the balance point.
  claim if @stance is :four_legs(fours) {
    (@hind_feet.heel() <= @balance or (fours.post is some(behind) and behind <= @balance))
      and (@balance <= max(@hind_feet.toe(), fours.front_feet.toe())
        or (fours.post is some(ahead) and @balance <= ahead))
  }
  // A beast that its own feet can hold up gets no post.
  claim if @stance is :four_legs(fours) and fours.post is not none {
    @balance < @hind_feet.heel() or @balance > max(@hind_feet.toe(), fours.front_feet.toe())
  }
  // The hind feet are within a step of the hips, and any front feet are under the shoulders.
  claim is_within_a_step(@design, @hind_feet.middle)
  claim if @stance is :four_legs(fours) {
    fours.front_feet.middle == to_mm(shoulder_socket(@design, @pose, lay_out(@design, @pose)).x)
  }
  // The legs carry every gram, and arms that are in the air carry none.
  claim @hind_legs.load + @front_legs.load == @grams
  claim if @stance is :two_legs { @front_legs.load == 0 }
  // A pair of legs is never idle while the beast balances on its feet. Where the two footprints
  // overlap, those are the hind ones.
  claim if @hind_feet.heel() <= @balance <= @hind_feet.toe() { @hind_legs.load > 0 }
  claim if @stance is :four_legs(fours) and @balance > @hind_feet.toe() {
    @balance < fours.front_feet.heel() or @front_legs.load > 0
  }
  // Four legs share the weight by the law of the lever, to the gram. If the balance point isn't
  // between the two pairs, the nearer one takes it all. Hind toes can reach past the middle of the
  // front feet, and if the point is on them there, they take it all.
  claim if @stance is :four_legs(fours) {
    (arm, span) = (@balance - @hind_feet.middle, fours.front_feet.middle - @hind_feet.middle)
    is_on_hind_feet = @hind_feet.heel() <= @balance <= @hind_feet.toe()
    if arm <= 0 or (is_on_hind_feet and arm >= span) {
      @front_legs.load == 0
    } else if arm >= span {
      @hind_legs.load == 0
    } else {
      @front_legs.load * span <= @grams * arm < (@front_legs.load + 1) * span
    }
  }
  // A pair on the floor is built for its load or its least share, whichever is more.
  claim @hind_legs.built_for == max(@hind_legs.load, @grams / 2)
  claim @front_legs.built_for
    == if @stance is :two_legs { 0 } else { max(@front_legs.load, @grams / 4) }
  // Each pair is as thin as that weight and its own length allow.
  claim @hind_legs.thickness == thickness_for(@hind_legs.built_for, 10 * @design.hind_leg_length)
  claim @front_legs.thickness == thickness_for(@front_legs.built_for, 10 * @design.front_leg_length)

// However a beast leans or is propped up, no leg on the floor looks too thin to walk on.
pub proof fn standing_legs_never_wither(beast: Mount) {
  claim can_carry(beast.hind_legs.thickness, beast.grams / 2)
  claim beast.stance is :two_legs or can_carry(beast.front_legs.thickness, beast.grams / 4)
}

// Whatever else differs between two beasts, the legs that are built for more are at least as thick.
pub proof fn more_weight_never_thins_a_mounted_leg(a: Mount, b: Mount) {
  claim if a.design.hind_leg_length == b.design.hind_leg_length
      and a.hind_legs.built_for <= b.hind_legs.built_for {
    a.hind_legs.thickness <= b.hind_legs.thickness
  }

  claim if a.design.front_leg_length == b.design.front_leg_length
      and a.front_legs.built_for <= b.front_legs.built_for {
    a.front_legs.thickness <= b.front_legs.thickness
  }
}

// A beast can lean this many steps either way to find its balance.
const most_lean = 12

pub fn mount(design: Design) -> Mount {
  claim never panics except [absurd_measure]
  claim result.design == design
  claim (result.stance is :two_legs) == (any lean in -12..=12 {
    is_within_a_step(design, balance_in(design, leaning(design, lean)))
  })

  // A Mount's own claims tie its two-legged pose, or else its miss, to this one.
  claim any lean in -12..=12 { identical(result.upright_pose, leaning(design, lean)) }

  // A beast that balances as it is doesn't lean, so the plaque won't call either end heavy.
  claim if is_within_a_step(design, balance_before_leaning(design)) {
    identical(result.pose, leaning(design, 0))
  }

  // The distance and the direction that the plaque gives are those of the pose that came closest.
  claim if result.stance is :four_legs(fours) {
    every lean in -12..=12 {
      fours.miss.abs() <= beyond_a_step(design, balance_in(design, leaning(design, lean))).abs()
    }
  }

  pose = best_two_legged_pose(design)
  miss = miss_in(design, pose)
  if miss == 0 { on_two_legs(design, pose) } else { on_four_legs(design, pose, miss) }
}

pub fn lumps_of(design: Design, pose: Pose) -> List<Lump> {
  claim result.size <= most_lumps

  flesh.weigh(design, pose, lay_out(design, pose))
}

fn balance_in(design: Design, pose: Pose) -> Int { balance_of(lumps_of(design, pose)) }

// Where the balance point would be on two legs, before the beast leans either way.
pub fn balance_before_leaning(design: Design) -> Int { balance_in(design, leaning(design, 0)) }

// The hind feet can step this many millimeters from under the hips.
fn reach_ahead(design: Design) -> Int { design.hind_leg_length * 5 / 2 }

fn reach_behind(design: Design) -> Int { design.hind_leg_length * 3 / 2 }

// The hind feet go as near to the balance point as they can.
pub fn step_toward(design: Design, balance: Int) -> Millimeters {
  balance.clamp(-reach_behind(design), reach_ahead(design))
}

fn miss_in(design: Design, pose: Pose) -> Int {
  balance = balance_in(design, pose)
  balance - step_toward(design, balance)
}

// A positive lean rears up and draws the neck in, which usually moves the weight back. A negative
// one stretches the neck out and curls the tail up, which usually moves it forward.
fn leaning(design: Design, lean: Int) -> Pose {
  require -12 <= lean <= 12

  // The back rises from 4° by 2° a step, and the last step the other way curls the tail fully.
  claim result.tilt.is_near(F64(4 + 2 * max(lean, 0)), 1e-9)
  claim result.tail_lift.is_near(F64(max(-lean, 0)) / 12.0, 1e-9)
  claim result.neck_lift.is_near(F64(lean) / 20.0, 1e-9)

  // The hips are never so high that the feet would leave the floor at the end of a step.
  claim 0.8 * F64(design.hind_leg_length) < result.hip_height < 0.9 * F64(design.hind_leg_length)

  effort = F64(lean) / F64(most_lean)
  Pose {
    hip_height: 0.88 * F64(design.hind_leg_length),
    tilt: 4.0 + 24.0 * max(effort, 0.0),
    neck_lift: 0.6 * effort,
    tail_lift: max(-effort, 0.0),
  }
}

// The gentlest lean that balances, or else the one that comes closest.
fn best_two_legged_pose(design: Design) -> Pose {
  claim any lean in -most_lean..=most_lean { identical(result, leaning(design, lean)) }
  claim every lean in -most_lean..=most_lean {
    miss_in(design, result).abs() <= miss_in(design, leaning(design, lean)).abs()
  }

  claim if miss_in(design, leaning(design, 0)) == 0 { identical(result, leaning(design, 0)) }

  var best = 0, least = miss_in(design, leaning(design, 0)).abs()
  for lean in -most_lean..=most_lean {
    invariant -most_lean <= best <= most_lean
      and least == miss_in(design, leaning(design, best)).abs()
    invariant if miss_in(design, leaning(design, 0)) == 0 { best == 0 }
    invariant every tried in -most_lean..lean {
      least <= miss_in(design, leaning(design, tried)).abs()
    }

    miss = miss_in(design, leaning(design, lean)).abs()
    if miss < least or (miss == least and lean.abs() < best.abs()) {
      best = lean
      least = miss
    }
  }

  leaning(design, best)
}

// The back tilts until both pairs of legs are nearly straight. If it can't tilt far enough, the
// longer pair bends.
fn four_legged_pose(design: Design) -> Pose {
  hind = 0.95 * F64(design.hind_leg_length)
  front = 0.95 * F64(design.front_leg_length)
  shoulder = shoulder_socket(design, Pose {}, lay_out(design, Pose {}))
  rise = ((front - hind) / shoulder.length()).clamp(-1.0, 1.0)
  tilt = (rise.asin().to_degrees() - shoulder.angle()).clamp(-20.0, 35.0)
  Pose { hip_height: min(hind, front - shoulder.turned(tilt).y), tilt }
}

fn on_two_legs(design: Design, pose: Pose) -> Mount {
  proved require miss_in(design, pose) == 0

  grams = weight_of(lumps_of(design, pose))
  balance = balance_in(design, pose)
  Mount {
    design,
    pose,
    upright_pose: pose,
    stance: :two_legs,
    grams,
    balance,
    hind_feet: Footing.hind(design, pose, step_toward(design, balance)),
    hind_legs: legs_for(grams, grams / 2, design.hind_leg_length),
    front_legs: legs_for(0, 0, design.front_leg_length),
  }
}

fn on_four_legs(design: Design, upright_pose: Pose, miss: Int) -> Mount {
  proved require 0 < miss.abs() <= 1_000_000 and miss == miss_in(design, upright_pose)

  pose = four_legged_pose(design)
  lumps = lumps_of(design, pose)
  grams = weight_of(lumps)
  balance = balance_of(lumps)
  prove balances_at(design, pose, balance)

  (hind_feet, front_feet) = place_four_feet(design, pose, balance)
  post = post_for(lumps, balance, spot_of(balance, hind_feet, front_feet))
  front_load = load_on_front_feet(grams, balance, hind_feet, front_feet)
  Mount {
    design,
    pose,
    upright_pose,
    stance: :four_legs(AllFours { front_feet, miss, post }),
    grams,
    balance,
    hind_feet,
    hind_legs: legs_for(grams - front_load, grams / 2, design.hind_leg_length),
    front_legs: legs_for(front_load, grams / 4, design.front_leg_length),
  }
}

// The front feet go under the shoulders. The hind ones go under the hips, or step back toward a
// balance point that's behind those.
fn place_four_feet(design: Design, pose: Pose, balance: Int) -> (Footing, Footing) {
  shoulder = shoulder_socket(design, pose, lay_out(design, pose))

  // A beast that squats has to put its hind feet forward, or its knees would hit the floor. They
  // stop short of the front feet, even under the shortest body.
  rearmost = to_mm(min(0.4 * F64(design.hind_leg_length) - 0.5 * pose.hip_height, shoulder.x - 2.0))
  step = step_toward(design, max(min(balance, 0), rearmost))
  (Footing.hind(design, pose, step), Footing.front(design, to_mm(shoulder.x)))
}

// A beast that would tip gets a post under its heavy end, no nearer in than its balance point.
fn post_for(lumps: [Lump], balance: Int, spot: Spot) -> Int? {
  proved require lumps.size <= most_lumps
  proved require any lump in lumps { lump.part == :neck and lump.grams > 0 }
  proved require any lump in lumps { lump.part == :tail and lump.grams > 0 }

  match spot {
    :behind => min(balance, balance_of_end(lumps, :tail, :tail_tip))
    :past => max(balance, balance_of_end(lumps, :neck, :skull))
    else => none
  }
}

// The balance point of the neck or the tail, with whatever is on its end.
fn balance_of_end(lumps: [Lump], stem: Part, tip: Part) -> Millimeters {
  proved require lumps.size <= most_lumps
  proved require any lump in lumps { lump.part == stem and lump.grams > 0 }
  claim never panics

  balance_of(lumps.filter(lump => lump.part == stem or lump.part == tip))
}

// A pair that carries little while the beast stands still would have to take more as it walked.
fn legs_for(load: Size, least_share: Size, centimeters: Size) -> Legs {
  require centimeters <= 400

  built_for = max(load, least_share)
  Legs { load, built_for, thickness: thickness_for(built_for, 10 * centimeters) }
}
