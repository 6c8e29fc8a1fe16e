// Puts the whole picture together.
import browser
import ./guides
import ../dents { Pressure, Stroke }
import ../game { Game }
import ../words
import ./layout { center, waypoints }
import ./marks
import ./notepad
import ./pen { Pen }
import ./pencil { draw_pencil, draw_pencil_line }
import ./textures { Textures }

// Everything that the picture depends on.
pub data Scene { game: Game, pressure: Pressure, preview: Stroke? }

pub fn draw_scene(pen: Pen, textures: Textures, scene: Scene) {
  game = scene.game
  notepad.draw_back(pen, game.pad.mazes.size - game.page - 1)
  draw_top_sheet(pen, textures, scene)
  notepad.draw_binding(pen, textures, game.pad.title, game.page)
  if scene.preview is some(stroke) { guides.draw_preview(pen, game.maze(), stroke) }
  if game.phase() == :drawing { guides.draw_exits(pen, game.maze(), game.pencil()) }
  draw_pencil(pen, center(game.maze(), game.pencil()), scene.pressure)
}

fn draw_top_sheet(pen: Pen, textures: Textures, scene: Scene) {
  game = scene.game
  notepad.draw_blank_sheet(pen, textures, words.day(game.page))
  if game.page > 0 { draw_dents(pen, textures, scene) }
  marks.draw_maze(pen, game.maze())
  pen.stroke_style = textures.lead
  for i, stroke in game.strokes {
    if stroke.page != game.page { continue }
    draw_pencil_line(pen, waypoints(game.maze(), stroke.path), stroke.pressure, i)
  }
}

fn draw_dents(pen: Pen, textures: Textures, scene: Scene) {
  sheet = scene.game.sheet(scene.game.page)
  if scene.game.needs_shading {
    marks.draw_faint_grooves(pen, sheet, "#f2ead5", weight: 0.4)
  } else {
    marks.draw_shading(pen, textures, sheet)
  }
}
