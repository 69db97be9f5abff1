// The colours of the glass, which are the same for a whole row.
import markup
import ./piece { Piece }

// Each glass is bright where the light comes through it, and deep toward its bars.
pub table Glass | bright: Str | deep: Str {
  sapphire      | "#5b9be8"   | "#16307c"
  ruby          | "#e5533f"   | "#7d1224"
  gold          | "#ffe590"   | "#d68a17"
  emerald       | "#7ad69c"   | "#12654a"
  violet        | "#b88be0"   | "#4a2182"
}

// The colour depends only on a piece's outline and level, so mirrored openings match.
pub fn glass_of(piece: Piece) -> Glass {
  if piece.role is :rim {
    return if piece.outline is :circle(_) { :sapphire } else { :ruby }
  }

  match piece.outline {
    :arch(_) | :cusped(_) => :sapphire
    :circle(_) => if piece.level % 2 == 0 { :gold } else { :emerald }
    :foil(foil) => [Glass.gold, :ruby, :gold, :violet][(foil.lobes + 2 * piece.level) % 4]
  }
}

// The value of a piece's `fill`. What shows of a rim's glass is small, so it stays deep.
pub fn fill(piece: Piece) -> Text {
  glass = glass_of(piece)
  if piece.role is :rim { glass.deep } else { "url(#{glass.name})" }
}

// The gradients that `fill` refers to.
pub fn definitions() -> Html {
  gradients: List<Html> = Glass.all.map(glass => {
    """
      <radialGradient id='{glass.name}' r='0.6'>
      <stop stop-color='{glass.bright}'/><stop offset='1' stop-color='{glass.deep}'/>
      </radialGradient>

      """
  })

  "<defs>\n{gradients}</defs>\n"
}

test "every fill is a colour, or a gradient that's defined" (piece: Piece) {
  paint = fill(piece)
  id = paint.trim_prefix("url(#").trim_suffix(")")
  expect paint.starts_with("#") or definitions().text().contains("id='{id}'")
}
