// What drawing needs to know about the player's device.
import browser

// Whether the player has asked for less motion.
pub fn is_calm() -> Bool { Window.matches_media("(prefers-reduced-motion: reduce)") }

// How many pixels a canvas needs to each of the page's, to be sharp on this screen.
pub fn pixel_ratio() -> F64 { window.device_pixel_ratio.clamp(1.0, 3.0) }
