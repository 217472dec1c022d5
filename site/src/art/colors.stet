// The colors that tell materials and grounds apart. Each is used on the canvas and in the markup.
import ../rules/material { Material }
import ../rules/stretch { Ground }

pub const ink = "#33231c"
pub const peel = "#ff8c1a"

// The room that's left on a side. It's dark, so that snow can't be taken for it.
pub const empty_room: Literal = "#66788f"

pub table material_color(material: Material) -> Literal {
  :snow => "#f6fbff"
  :mud  => "#5e3d29"
  :clay => "#c0603a"
  :sand => "#f2d184"
}

pub table material_edge(material: Material) -> Literal {
  :snow => "#9dbfdf"
  :mud  => "#38231a"
  :clay => "#7a341d"
  :sand => "#c39b4b"
}

pub table ground_color(ground: Ground) -> Literal {
  :snow   => "#f6fbff"
  :rock   => "#9397a8"
  :grass  => "#79b650"
  :mud    => "#5e3d29"
  :slabs  => "#e07b4a"
  :water  => "#4fb8e0"
  :sand   => "#f2d184"
  :boards => "#c79a68"
}

// No two materials look alike, and nor do any two grounds.
expect Set.of(Material.all.map(material => "{material_color(material)}")).size == Material.all.size
expect Set.of(Ground.all.map(ground => "{ground_color(ground)}")).size == Ground.all.size

test "a ground has the color of what sticks from it" {
  for ground in Ground.all {
    if ground.sticks is some(material) { expect ground_color(ground) == material_color(material) }
  }
}
