// What's behind the nuts: the sky, and the wrench itself.
import random
import ./paths
import ./rules/jobs { Job }

data Star { x: F64, y: F64, size: F64 }

const stars = scatter_stars()

fn scatter_stars() -> List<Star> {
  var rng = random.new(7), all = List<Star>()
  for _ in 0..320 {
    (x, y) = (rng.float() * 150.0 - 75.0, rng.float() * 90.0 - 45.0)
    all.push(Star {
      x: x.round_to(1),
      y: y.round_to(1),
      size: (0.04 + rng.float().powi(4) * 0.13).round_to(2),
    })
  }

  all
}

pub view Sky() {
  <defs>
    <radialGradient id="earth">
      <stop offset="0.86" stop-color="#07142e"/>
      <stop offset="0.945" stop-color="#14478f"/>
      <stop offset="0.968" stop-color="#79c6ff"/>
      <stop offset="0.975" stop-color="#2f7be0" stop-opacity="0.45"/>
      <stop offset="1" stop-color="#2f7be0" stop-opacity="0"/>
    </radialGradient>
  </defs>
  for i, star in stars key i {
    <circle class="star" cx={star.x} cy={star.y} r={star.size}/>
  }
  <circle cx="-40" cy="146" r="134" fill="url(#earth)"/>
}

// `hole` is the path of what has been cut out, which is empty for a blank.
pub view Metal(job: Job, hole: Str) {
  <defs>
    <linearGradient id="steel" gradientUnits="userSpaceOnUse" x1="-16" y1="-26" x2="4" y2="28">
      <stop offset="0" stop-color="#a9b6c9"/>
      <stop offset="0.3" stop-color="#76849b"/>
      <stop offset="0.55" stop-color="#8795ab"/>
      <stop offset="1" stop-color="#4d596f"/>
    </linearGradient>
    <path id="rim" d="M-22.3 0A22.3 22.3 0 0 1 22.3 0"/>
  </defs>
  <path class="metal" d="{paths.blank}{hole}" fill="url(#steel)"/>
  <path class="bevel" d={paths.blank}/>
  <circle class="scribed" r="21.2"/>
  <rect class="recess" x="30" y="-4.2" width="101" height="8.4" rx="4.2"/>
  <text class="engraving">
    <textPath href="#rim" startOffset="50%">
      "Nº {Int(job) + 1} · {job.title.upper_ascii()}"
    </textPath>
  </text>
}
