// A link between two items.
import ./item { Stamp }
import ./model { Name }

// Two items can have only one link of each type in each direction.
pub data LinkKey { link_type: Name, from: Name, to: Name }
pub LinkKey is Ordered

pub fn LinkKey.path(self) -> Text { "links/{@link_type}/{@from}/{@to}" }

pub data Link { made: Stamp }
