// Plans static wear-leveling swaps, which move cold data onto a flash device's most worn blocks.

pub module
