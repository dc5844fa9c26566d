// The layouts that many tests start from, as a link gives them.

// The hex is in the middle, and the square is upright, 3 mm below that. The opening is the bare
// hex, of 259.8 mm². The square meets metal after 9° each way, and slips in gloves.
pub const three_star_handrail = "handrail_0.0.0_0.30.0"

// In these two, every nut covers the middle of the blank.
pub const three_star_plumbing = "plumbing_0.0.0_6.2.270_-15.11.172_2.20.271"

pub const three_star_everything =
  "everything_0.0.0_3.-4.228_-5.9.233_-2.-2.5_-13.7.141_-11.5.157_15.4.261"
