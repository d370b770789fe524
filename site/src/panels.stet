// Which dialog is open, if any.

pub type Panel = menu | help | editor

pub var shown: Panel? = none

pub fn open(panel: Panel) { @shown = panel }

pub fn close() { @shown = none }
