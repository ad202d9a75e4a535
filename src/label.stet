// The label is the run of timing marks that spells a band's id.

pub const size = 21
