// Lines of a plan that the tests of several subjects use.

// A site with no crowd area, and a spectator line from east to west through the origin.
pub const site_lines =
  "separation 50\nspectators lawn -500,0 500,0\nbuilding barn 900,0 990,0 900,900\n"

// A longer line, the crowd that's south of it, and a far wider crowd.
pub const lawn_line = "spectators lawn -600,0 600,0\n"
pub const lawn_crowd = "crowd lawn -600,0 600,0 600,-800 -600,-800\n"
pub const wide_lawn = "crowd lawn -3000,0 3000,0 3000,-400 -3000,-400\n"

// Racks that pass or fail on the site of `site_lines`.
pub const safe_a = "rack A at 0,300 caliber 3 bearing 0 angle 10\n"
pub const unsafe_c = "rack C at 0,500 caliber 4 bearing 180 angle 16\n"
pub const unsafe_d = "rack D at 100,200 caliber 3 bearing 0 angle 0\n"
pub const unsafe_e = "rack E at 0,0 caliber 2 bearing 0 angle 0\n"

// Those that fail, once they've been corrected or tilted.
pub const mended_c = "rack C at 0,500 caliber 4 bearing 0 angle 15\n"
pub const mended_d = "rack D at 100,260 caliber 3 bearing 0 angle 0\n"
pub const mended_e = "rack E at 0,190 caliber 2 bearing 0 angle 0\n"
pub const tilted_d = "rack D at 100,200 caliber 3 bearing 0 angle 6\n"

pub const c_and_d_fail = site_lines + unsafe_c + safe_a + unsafe_d
