// The size of a sprite, which needn't be square.
import json { Json }

pub const max_side = 64

pub type Side = Int where 1 <= it <= max_side

pub data Grid { width: Side, height: Side }
pub Grid is Json

pub fn square(side: Side) -> Grid { Grid { width: side, height: side } }
