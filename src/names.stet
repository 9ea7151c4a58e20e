// The names that clients choose. They're compared exactly as they're spelled.

// A function's full name, such as `Billing::Export#run`. A marker goes by its function's name.
pub type FunctionName = Text where 1 <= it.size <= 300

// What the names in one part of the codebase begin with. The empty one is for the whole codebase.
pub type Prefix = Text where it.size <= 300

// The name of a release, a server, a role or a batch.
pub type Label = Text where 1 <= it.size <= 100
