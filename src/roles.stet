// The ranks that server/members stores with each account. A higher one includes those below it.

pub const customer = 0
pub const designer = 1
pub const foundry = 2

pub fn name_of(role: Int) -> Str {
  if role >= foundry { "foundry" } else if role >= designer { "designer" } else { "customer" }
}
