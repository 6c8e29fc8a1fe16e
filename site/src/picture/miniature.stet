// A small picture of any page of the pad.
import browser
import ../dents { Stroke }
import ../game { Game }
import ./guides
import ./layout { Area, waypoints }
import ./marks
import ./pen { Pen, lead_color, paper_color }
import ./pencil { draw_pencil_line }

pub const shown_area = Area { left: 50.0, top: 126.0, width: 540.0, height: 540.0 }

const line_weight = 1.9

pub fn draw_miniature(pen: Pen, game: Game, page: Int, preview: Stroke?) {
  sheet = game.sheet(page)
  pen.fill_style = paper_color
  pen.fill_rect(shown_area.left, shown_area.top, shown_area.width, shown_area.height)
  marks.draw_faint_grooves(pen, sheet, "#d3c6a2", weight: 4.0)
  marks.draw_maze(pen, sheet.maze, weight: line_weight)

  pen.stroke_style = lead_color
  for i, stroke in game.strokes {
    if stroke.page != page { continue }
    draw_pencil_line(
      pen,
      waypoints(sheet.maze, stroke.path),
      stroke.pressure,
      i,
      weight: line_weight,
    )
  }

  if preview is some(stroke) and stroke.depth_on(page) > 0 {
    guides.draw_preview(pen, sheet.maze, stroke, weight: line_weight)
  }
}
