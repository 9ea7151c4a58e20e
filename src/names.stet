// The names that clients choose. They're compared exactly as they're spelled.

// A function's full name, such as `Billing::Export#run`. A marker goes by its function's name.
pub type FunctionName = Text where 1 <= it.size <= 300

// The name of a release, a server, a role or a batch.
pub type Label = Text where 1 <= it.size <= 100
