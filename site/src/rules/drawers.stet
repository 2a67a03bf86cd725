// Where each slider is on the page. The controls are laid out from this, and Help settles its ties
// by it.
import ./design { Dial }

pub table Drawer | label: Str {
  stretch        | "Stretch"
  body           | "Body"
  parts          | "Parts"
  ideas          | "Ideas"
}

// The sliders that share a heading, drawer by drawer and from the top.
pub table Group | drawer: Drawer | title: Str      | dials: [Dial] {
  neck          | :stretch       | "Neck"          | [:neck_bones, :neck_bone_length]
  tail          | :stretch       | "Tail"          | [:tail_bones, :tail_bone_length]
  legs          | :stretch       | "Legs"          | [:hind_leg_length, :front_leg_length]
  back          | :body          | "Back and hips" | [:back_bones, :hip_bones, :back_bone_length]
  belly         | :body          | "Belly"         | [:rib_length]
  skull         | :parts         | "Skull"         | [:skull_length]
}

pub const page_order: List<Dial> = Group.all.flat_map(group => group.dials)
