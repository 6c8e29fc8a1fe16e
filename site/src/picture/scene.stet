// Puts the whole picture together.
import browser
import math { pi }
import ./rubbing { Rubbing, sweep_tip }
import ../dents { Pressure, Stroke }
import ../game { Game }
import ../grid { Direction }
import ../slide { Sheet }
import ../words
import ./guides
import ./layout { Point, center, first_part, unit, waypoints }
import ./marks
import ./notepad
import ./pen { Pen }
import ./pencil { draw_pencil, draw_pencil_line }
import ./textures { Textures }

// A bump is a push into a wall, and a sweep is the pencil shading a sheet by itself.
pub type Movement = slide | bump(Direction) | sweep

// `progress` runs from 0 to 1.
pub data Motion { movement: Movement, progress: F64 }

// Everything that the picture depends on.
pub data Scene {
  game: Game,
  pressure: Pressure = :light,
  preview: Stroke? = none,
  motion: Motion? = none,
  rubbing: Rubbing = Rubbing(),
  pointer: Point? = none,
}

pub fn draw_scene(pen: Pen, textures: Textures, scene: Scene) {
  game = scene.game
  notepad.draw_back(pen, game.pad.mazes.size - game.page - 1)
  draw_top_sheet(pen, textures, scene)
  notepad.draw_binding(pen, textures, game.pad.title, game.page)
  if scene.motion is none and game.phase() == :drawing {
    if scene.preview is some(stroke) { guides.draw_preview(pen, game.maze(), stroke) }
    guides.draw_exits(pen, game.maze(), game.pencil())
  }

  draw_pencil(pen, scene.pencil_tip(), scene.pressure)
}

pub fn draw_top_sheet(pen: Pen, textures: Textures, scene: Scene) {
  game = scene.game
  notepad.draw_blank_sheet(pen, textures, words.day(game.page), words.strokes_left(game))
  sheet = game.sheet(game.page)
  if game.page > 0 { draw_dents(pen, textures, scene, sheet) }
  marks.draw_maze(pen, game.maze())
  pen.save()
  marks.clip_around_chevrons(pen, sheet)
  pen.stroke_style = textures.lead
  for i, stroke in game.strokes {
    if stroke.page == game.page { draw_pencil_line(pen, scene.line(i), stroke.pressure, i) }
  }

  pen.restore()
}

fn draw_dents(pen: Pen, textures: Textures, scene: Scene, sheet: Sheet) {
  pen.save()
  if scene.sweep() is some(sweep) {
    marks.draw_faint_grooves(pen, sheet, "#f2ead5", weight: 0.4)
    marks.clip_to_patches(pen, scene.rubbing.shaded_patches(sweep))
  }

  marks.draw_shading(pen, textures, sheet)
  pen.restore()
}

// How far the pencil's sweep has got, or none once the whole sheet is shaded.
fn Scene.sweep(self) -> F64? {
  if @game.needs_shading { return 0.0 }
  if @motion is some(Motion { movement: :sweep, progress }) { progress } else { none }
}

// As much of a stroke as has been drawn by now.
fn Scene.line(self, index: Int) -> List<Point> {
  whole = waypoints(@game.maze(), @game.strokes[index].path)
  if index == @game.strokes.size - 1 and @motion is some(Motion { movement: :slide, progress }) {
    first_part(whole, (1.0 - (progress * pi).cos()) / 2.0)
  } else {
    whole
  }
}

fn Scene.pencil_tip(self) -> Point {
  at_rest = center(@game.maze(), @game.pencil())
  if @game.needs_shading { return @pointer else at_rest }
  motion = @motion else return at_rest
  match motion.movement {
    :slide => @line(@game.strokes.size - 1).last() else at_rest
    :sweep => sweep_tip(motion.progress)
    :bump(heading) => at_rest + unit(heading) * (14.0 * (motion.progress * pi).sin())
  }
}
