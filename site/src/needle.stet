// The cable needle, which picks out one crossing to work on.
pub type Needle { pub readonly chosen: Size? = none }

pub fn Needle.new() -> Needle { Needle {} }

pub fn Needle.choose(edit self, crossing: Size?) { @chosen = crossing }
