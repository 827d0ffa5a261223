// What each color means. The key on the page has the same ones, in style.css.
import shading { rgb }

pub const direct = rgb(1.25, 0.56, 0.08)
pub const detour = rgb(0.42, 0.2, 1.25)
pub const reserved = rgb(0.03, 0.8, 0.62)
pub const blocked = rgb(1, 0.035, 0.025)
pub const idle = rgb(0.022, 0.048, 0.085)

pub const brass = rgb(0.62, 0.38, 0.11)
pub const ivory = rgb(0.9, 0.8, 0.6)
pub const bakelite = rgb(0.004, 0.004, 0.006)
