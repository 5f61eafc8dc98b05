// Compiles style rules into one packed tree, and resolves an element's appearance from its bytes.

pub module
