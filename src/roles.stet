// The ranks that server/members stores with each account. A higher one includes those below it.

pub const customer = 0
pub const designer = 1
pub const foundry = 2
