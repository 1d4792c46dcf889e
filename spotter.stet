// Finds money amounts in streaming statement text.

pub module
