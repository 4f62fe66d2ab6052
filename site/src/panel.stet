// Which dialog is open over the game.

pub type Panel = help | editor | my_orders

pub var shown: Panel? = none

pub fn show(panel: Panel) { @shown = panel }
pub fn close() { @shown = none }
