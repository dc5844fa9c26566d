// How the page words its figures and findings.
import ./rules/opening { Area, Flaw }
import ./rules/outline { Pose }

pub fn area(tenths: Area) -> Text { "{decimal(tenths)} mm²" }

pub fn angle(tenths: Int) -> Text { "{decimal(tenths)}°" }

pub fn pose(it: Pose) -> Text {
  "{decimal(it.x / 100)}, {decimal(it.y / 100)} mm · {it.degrees}°"
}

// A whole number is written without its point.
pub fn round_figure(tenths: Int) -> Text {
  if tenths % 10 == 0 { "{tenths / 10}" } else { decimal(tenths) }
}

fn decimal(tenths: Int) -> Text { (F64(tenths) / 10.0).to_fixed(1) }

pub fn flaw(found: Flaw) -> Text {
  match found {
    :separate_holes(count) => "That's {count} separate holes. Overlap the outlines to make one."
    :islands(1) => "The ringed island of metal would float away. Close it up, or open a way to it."
    :islands(count) => "The {count} ringed islands of metal would float away. Close them up."
  }
}
