// A fair queue for unlimited callers in fixed space.

pub module
