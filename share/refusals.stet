// What a guide is told when a confirmation is out of date, whether the page or the server finds
// out.
pub const group_has_changed =
  "The group or its price has changed, so nothing was confirmed. Look it over, and try again."
