// The whole picture, from the back to the front.
import ../scene/camera { Camera }
import ../scene/motion { Motion }
import ../scene/plumage { plumage_of }
import ../scene/point { Point }
import ../scene/scene { Scene }
import ./body { Coat, draw_bib, draw_sprite }
import ./garden { draw_dusk, draw_vine }
import ./head { chin_at, draw_face, draw_head }
import ./overlay { draw_overlay }
import ./pen { Pen, placed }
import ./throat { draw_throat }
import ./wings { draw_tail, draw_wings }

pub fn draw_picture(pen: Pen, size: Point, coat: Coat, scene: Scene, motion: Motion) {
  // The coat and the motion last from frame to frame, while the bird may change at any time.
  proved require coat.species == scene.species
  proved require motion.vanes.size == scene.sheet.marks.size

  draw_dusk(pen, size)
  camera = Camera.fitting(size, motion.show)
  placed(pen, camera.origin, scale: camera.scale, () => {
    draw_vine(pen, scene, motion)
    hover = Point { y: (motion.time * 1.7).sin() * 9.0 * motion.show }
    placed(pen, hover, () => draw_bird(pen, coat, scene, motion))
  })
}

fn draw_bird(pen: Pen, coat: Coat, scene: Scene, motion: Motion) {
  plumage = plumage_of(scene.species)
  draw_wings(pen, plumage, motion)
  draw_tail(pen, plumage, motion)
  draw_sprite(pen, coat.trunk)
  draw_head(pen, plumage, motion.turn)
  draw_bib(pen, coat, scene.layout, chin_at(motion.turn))
  draw_throat(pen, scene, motion)
  draw_face(pen, motion.turn)
  if motion.show < 1.0 { draw_overlay(pen, scene, motion) }
}
