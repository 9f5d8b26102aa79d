// The colors of everything on the screen.
import extra/tui { Color, Style }

pub table Ink | color: Color   | is_bold: Bool {
  text        | :numbered(252) | false
  heading     | :numbered(231) | true
  muted       | :numbered(245) | false
  bright_star | :numbered(230) | true
  star        | :numbered(254) | false
  star_name   | :numbered(152) | false
  figure      | :numbered(68)  | false
  figure_name | :numbered(104) | false
  sunken      | :numbered(241) | false
  rim         | :numbered(137) | false
  compass     | :numbered(215) | true
  warning     | :numbered(203) | true
  chosen      | :numbered(226) | true
  comfortable | :numbered(83)  | false
  strained    | :numbered(222) | false
  overhead    | :numbered(117) | false
  behind      | :numbered(177) | false
}

// `easy_sky` is the part of the dome that's within the neck angles, and `solid` is an obstruction.
pub table Backdrop | color: Color {
  panel            | :numbered(234)
  sky              | :rgb(6, 10, 30)
  easy_sky         | :rgb(4, 52, 50)
  ground           | :rgb(30, 26, 24)
  solid            | :numbered(237)
}

pub fn style(ink: Ink, backdrop: Backdrop = :panel) -> Style {
  Style { color: ink.color, background: backdrop.color, bold: ink.is_bold }
}
