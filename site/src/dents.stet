// How strokes press through to the sheets below. Dents are never stored. They're worked out from
// the strokes, so no dent can outlast the stroke that made it.
import json { Json }
import ./grid { Cell, Edge, Step }

pub table Pressure | sheets_dented: Int {
  light            | 1
  hard             | 2
}

pub Pressure is Json

pub fn Pressure.other(self) -> Pressure {
  if self == :light { :hard } else { :light }
}

// Pages are counted from 0, at the top of the pad.
pub data Stroke { page: Int, pressure: Pressure, path: List<Step> } where path.size > 0

pub fn Stroke.end(self) -> Cell {
  claim @path.last() is some(last) and result == last.to()

  @path[@path.size - 1].to()
}

// How deep this stroke's dent is on a page. Each sheet that it goes through takes one off.
pub fn Stroke.depth_on(self, page: Int) -> Int {
  // A light stroke dents exactly one sheet below, and a hard stroke dents two.
  claim if @pressure == :light { (result > 0) == (page == @page + 1) }
  claim if @pressure == :hard { (result > 0) == (page == @page + 1 or page == @page + 2) }
  claim 0 <= result <= 2 and (result == 2) == (@pressure == :hard and page == @page + 1)

  sheets_between = page - @page - 1
  if sheets_between < 0 { 0 } else { max(@pressure.sheets_dented - sheets_between, 0) }
}

// The dent between two cells. `drawn` is the step that the latest stroke to dent it took there.
pub data Groove { depth: Int, drawn: Step } where depth > 0

// All of the dents on one page.
pub data Dents { grooves: Map<Edge, Groove> = Map() }

pub fn Dents.depth(self, edge: Edge) -> Int { @grooves.get(edge)?.depth else 0 }

// Whether this step is along a groove, in the direction that the groove was drawn.
pub fn Dents.leads(self, step: Step) -> Bool {
  claim result == (any edge, groove in @grooves { edge == step.edge() and groove.drawn == step })

  @grooves.get(step.edge())?.drawn == step
}

pub spec fn dent_from(stroke: Stroke, page: Int, edge: Edge) -> Int {
  stroke.depth_on(page) * stroke.path.count(step => step.edge() == edge)
}

// Every step that has dented a page, in the order that they were drawn.
spec fn steps_denting(page: Int, strokes: [Stroke]) -> [Step] {
  strokes.flat_map(stroke => if stroke.depth_on(page) > 0 { stroke.path } else { [] })
}

pub fn dents_on(page: Int, strokes: [Stroke]) -> Dents {
  // A groove is as deep as the dents of the strokes that ran along it, and has no other cause.
  claim every edge: Edge {
    result.depth(edge) == strokes.sum(stroke => dent_from(stroke, page, edge))
  }

  // It runs the way of the last step that dented it.
  claim every edge: Edge {
    result.grooves.get(edge)?.drawn
      == steps_denting(page, strokes).last_where(step => step.edge() == edge)
  }

  var dents = Dents {}
  for stroke in strokes {
    depth = stroke.depth_on(page)
    if depth > 0 { dents.press(stroke.path, depth) }
  }

  dents
}

fn Dents.press(edit self, path: [Step], depth: Int) {
  claim every edge: Edge {
    @depth(edge) == (old self).depth(edge) + depth * path.count(step => step.edge() == edge)
  }

  claim every edge: Edge {
    if path.last_where(step => step.edge() == edge) is some(latest) {
      @grooves.get(edge)?.drawn == latest
    } else {
      @grooves.get(edge) == (old @grooves).get(edge)
    }
  }

  for step in path {
    @grooves[step.edge()] = Groove { depth: @depth(step.edge()) + depth, drawn: step }
  }
}
