// The dialog that's open over the game, if any.

pub type Overlay = receipt | chooser | help

pub var shown: Overlay? = none

pub fn show(overlay: Overlay) { @shown = overlay }

pub fn close() { @shown = none }
