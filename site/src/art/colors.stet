// The colors that tell materials and grounds apart. Each is used on the canvas and in the markup.
import ../rules/material { Material }
import ../rules/stretch { Ground }

pub const ink = "#33231c"
pub const peel = "#ff8c1a"

pub table material_color(material: Material) -> Literal {
  :snow => "#f6fbff"
  :mud  => "#5e3d29"
  :clay => "#c0603a"
  :sand => "#f2d184"
}

pub table material_edge(material: Material) -> Literal {
  :snow => "#9dbfdf"
  :mud  => "#38231a"
  :clay => "#7a341d"
  :sand => "#c39b4b"
}

pub table ground_color(ground: Ground) -> Literal {
  :snow   => "#f6fbff"
  :rock   => "#9397a8"
  :grass  => "#79b650"
  :mud    => "#5e3d29"
  :slabs  => "#e07b4a"
  :water  => "#4fb8e0"
  :sand   => "#f2d184"
  :boards => "#c79a68"
}
