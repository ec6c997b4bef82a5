// Whether things may move by themselves, which someone can turn off on their device.
pub fn is_welcome() -> Bool { not Window.matches_media("(prefers-reduced-motion: reduce)") }
