// The colors of each coat.
import ../rules/litter { Coat }
import ./pen { ink }

pub type Pattern = plain | stripes | patches | points

// `mark` colors the pattern, `bib` the chest, muzzle and paws, and `lash` the eyelids and brows.
pub data Fur {
  base: Literal,
  shade: Literal,
  mark: Literal,
  bib: Literal,
  eye: Literal,
  pattern: Pattern,
  lash: Literal,
}

// Ink wouldn't show on a black coat.
const pale_lash: Literal = "#d9d2dd"

pub table fur_of(coat: Coat) -> Fur {
  :ginger  => fur("#f2a552", "#d98a3a", "#cf7126", "#fff1dc", "#8cc152", :stripes)
  :tabby   => fur("#b39572", "#967957", "#66503a", "#f3e6d0", "#a9c94c", :stripes)
  :tuxedo  => fur("#413d47", "#302d36", "#413d47", "#fbf7f0", "#e8cd4d", :plain, lash: pale_lash)
  :calico  => fur("#fcf5e8", "#e2d6c3", "#e8913c", "#fffdf8", "#dfb03c", :patches)
  :pointed => fur("#f1e1c6", "#d8c3a3", "#86624c", "#fbf1de", "#6db6ee", :points)
  :smoke   => fur("#8e9bad", "#737f91", "#8e9bad", "#bcc6d3", "#f0b445", :plain)
  :snow    => fur("#fffdfa", "#e4dde0", "#fffdfa", "#ffffff", "#79c2d9", :plain)
  :silver  => fur("#cfccd4", "#b0acb8", "#928d9d", "#f8f6f8", "#d9a23c", :stripes)
}

fn fur(
  base: Literal,
  shade: Literal,
  mark: Literal,
  bib: Literal,
  eye: Literal,
  pattern: Pattern,
  lash: Literal = ink,
) -> Fur {
  Fur { base, shade, mark, bib, eye, pattern, lash }
}
