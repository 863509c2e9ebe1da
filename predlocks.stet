// Locks on every record that matches a condition, including records that don't exist yet.

pub module
