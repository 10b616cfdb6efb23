// Geometry, written as SVG wants it.
import ./geometry { Edge, Point }
import ./pieces { Pose }

pub fn polygon(corners: [Point]) -> Text {
  corners.map(corner => "{corner.x},{corner.y}").join(" ")
}

pub fn film_polygon(path: [Edge]) -> Text { polygon(path.map(edge => edge.from)) }

pub fn moved_to(point: Point) -> Text { "translate({point.x} {point.y})" }

pub fn placement(pose: Pose) -> Text { "{moved_to(pose.at)} rotate({pose.degrees()})" }

// A name lies along its item, and is turned by this many degrees more so that it's not upside down.
pub fn name_flip(pose: Pose) -> Int {
  if 90 < pose.degrees() < 270 { 180 } else { 0 }
}
