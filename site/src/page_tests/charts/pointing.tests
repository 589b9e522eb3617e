// Marks overlap in both charts, so a click has to agree with what the officer sees.
import test_tabs { BoundingBox, BrowserTab, css, open_tab, role, wait }
import ../helpers/page { click_bead, middle }

with test_tabs

// Orders 1900 and 1901 went to one supplier on one day, for different purposes.
test "a click on a bead opens its own group, and not that of a bead under it" {
  tab = open_tab("/")
  tab.type("Town", "Bad Erlenau")
  click_bead(tab, 1901)
  expect tab.texts(css(".picked small")) == ["No. 1901"]
}

// Each chart, with its marks. This supplier has two purposes, so its groups cross each other.
const charts: List<(Text, Text)> = [
  ("#scatter", ".dot"),
  ("[aria-label='Orders to Bürowelt Eichner over time']", ".bead"),
]

const points_tried = 10

// How far a point is inside a round mark's edge, or outside it if that's negative.
fn depth_in(mark: BoundingBox, x: F64, y: F64) -> F64 {
  mark.width / 2.0 - (x - middle(mark).0).hypot(y - middle(mark).1)
}

// Whole pixels of the window that are in several marks at once, and aren't on the edge of any.
fn crowded_points(marks: [BoundingBox]) -> List<(F64, F64)> {
  marks.map(mark => (middle(mark).0.round(), middle(mark).1.round())).filter(((x, y)) => {
    marks.count(mark => depth_in(mark, x, y) > 0.0) > 1
      and marks.all(mark => depth_in(mark, x, y).abs() > 0.5)
  })
}

fn selected_order(tab: BrowserTab) -> Text {
  tab.attribute(css("[aria-valuetext^='€']"), "aria-valuetext") else panic("the selector has it")
}

test "where marks overlap, a click selects the order that the tooltip names" {
  set_time_limit(120s)
  (chart, marks) = charts[each(0..charts.size)]
  tab = open_tab("/")
  tab.resize(1280, 1400)
  box = tab.bounding_box(css(chart))
  points = crowded_points(tab.bounding_boxes(css("{chart} {marks}")))
  expect points.size >= points_tried

  for at in 0..points_tried {
    (x, y) = points[at * points.size / points_tried]
    tab.point_at(css(chart), x - box.x, y - box.y)
    wait(1s)
    named = tab.texts(role(:tooltip))
    tab.pointer_down()
    tab.pointer_up()
    expect [selected_order(tab)] == named
  }
}
