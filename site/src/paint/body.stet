// The bird's trunk, and the bib under its throat.
import browser
import math { tau }
import ../rules/species { Species }
import ../scene/layout { Layout, throat_center }
import ../scene/motion { scatter }
import ../scene/plumage { Plumage, plumage_of }
import ../scene/point { Point, mix }
import ./pen { Pen, hsl, linear, placed, radial }

const silhouette = "M-150 350 C-165 440 -276 480 -280 650 C-284 830 -130 990 0 1052"
  + " C130 990 284 830 280 650 C276 480 165 440 150 350Z"

const coat_corner = Point { x: -300.0, y: 290.0 }
const coat_size = Point { x: 600.0, y: 780.0 }

const small_scale = "M-16 -16 L-16 0 C-16 22 16 22 16 0 L16 -16Z"

fn draw_trunk(pen: Pen, plumage: Plumage) {
  outline = Path2D(silhouette)
  pen.save()
  pen.clip(outline)
  for tier in reverse 0..38 {
    for place in -10..=10 {
      x = (F64(place) + F64(tier % 2) / 2.0) * 30.0
      center = Point { x, y: 345.0 + F64(tier) * 21.0 - x * x / 1100.0 }
      draw_body_scale(pen, plumage, center, scatter(tier * 31 + place))
    }
  }

  // A shadow round the edge makes the body look round.
  shadow = [0.0, 0.0, 0.12, 0.5, 0.8].map(alpha => "rgb(2 12 14 / {alpha})")
  pen.scale(1, 1.45)
  pen.fill_style = radial(pen, Point { y: 440.0 }, 370.0, shadow)
  pen.fill_rect(-320, 200, 640, 600)
  pen.restore()
}

// The breast is pale, and shades into the green of the neck and the flanks.
fn draw_body_scale(pen: Pen, plumage: Plumage, center: Point, chance: F64) {
  from_breast = Point { x: center.x / 215.0, y: (center.y - 850.0) / 270.0 }.length()
  paleness = ((1.0 - from_breast) * 3.0 + chance * 0.7).clamp(0.0, 1.0)
  hue = plumage.back + (chance - 0.5) * 34.0
  saturation = mix(52.0, max(70.0 - plumage.breast, 9.0) * 1.3, paleness)
  lightness = mix(27.0 + chance * 10.0, plumage.breast, paleness)
  placed(pen, center, angle: -center.x / 700.0, () => draw_scale(pen, hue, saturation, lightness))
}

pub fn draw_scale(pen: Pen, hue: F64, saturation: F64, lightness: F64) {
  colors = [lightness - 13.0, lightness + 3.0].map(shade => hsl(hue, saturation, shade))
  pen.fill_style = linear(pen, Point { y: -10.0 }, Point { y: 17.0 }, colors)
  pen.fill(Path2D(small_scale))
}

fn draw_velvet(pen: Pen, plumage: Plumage) {
  for tier in reverse 0..34 {
    for place in -12..=12 {
      x = (F64(place) + F64(tier % 2) / 2.0) * 22.0
      center = Point { x, y: 320.0 + F64(tier) * 16.0 - x * x / 900.0 }
      chance = scatter(tier * 29 + place)
      lightness = max(27.0 - F64(tier) * 1.3, 8.0) + chance * 5.0
      placed(
        pen,
        center,
        scale: 0.72,
        () => draw_scale(pen, plumage.chin + chance * 24.0, 62.0, lightness),
      )
    }
  }
}

// The trunk and the bib have too many scales to draw in every frame, so they're kept on canvases of
// their own. `species` is whose they show, and is none until they're first painted.
pub type Coat {
  pub readonly species: Species? = none,
  pub readonly trunk: HTMLCanvasElement,
  pub readonly velvet: HTMLCanvasElement,
}

pub fn Coat.new() -> Coat {
  Coat { trunk: document.create_element("canvas"), velvet: document.create_element("canvas") }
}

pub fn Coat.paint(edit self, species: Species) {
  plumage = plumage_of(species)
  paint_sprite(@trunk, pen => draw_trunk(pen, plumage))
  paint_sprite(@velvet, pen => draw_velvet(pen, plumage))
  @species = species
}

// Setting the size also wipes the canvas.
fn paint_sprite(canvas: HTMLCanvasElement, draw: fn(Pen)) {
  canvas.width = coat_size.x * 2.0
  canvas.height = coat_size.y * 2.0
  pen = canvas.get_context("2d") else return
  placed(pen, coat_corner * -2.0, scale: 2.0, () => draw(pen))
}

pub fn draw_sprite(pen: Pen, image: HTMLCanvasElement) {
  pen.draw_image(image, coat_corner.x, coat_corner.y, coat_size.x, coat_size.y)
}

// The dark velvet that the throat's feathers lie on, which runs up to the chin.
pub fn draw_bib(pen: Pen, coat: Coat, layout: Layout, chin: Point) {
  (x, y) = (layout.pitch * 0.7 - layout.feathers[0].x, layout.feathers[0].y)
  bib = Path2D(
    "M{chin.x} {chin.y} C{chin.x + 44.0} {chin.y + 56.0} {x - 34.0} {y - 100.0} {x} {y}"
      + " L0 {throat_center.y} L{-x} {y}"
      + " C{34.0 - x} {y - 100.0} {chin.x - 44.0} {chin.y + 56.0} {chin.x} {chin.y}"
  )

  for center in layout.feathers {
    bib.move_to(center.x, center.y)
    bib.arc(center.x, center.y, layout.pitch * 0.62, 0, tau)
  }

  pen.save()
  pen.clip(bib)
  draw_sprite(pen, coat.velvet)
  pen.restore()
}
