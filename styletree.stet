// Compiles style rules into one packed tree, and resolves an element's appearance from its bytes.

pub module

import ./src/sheet
import ./src/styles

pub type Rule = styles.Rule
pub type Sheet = sheet.Sheet
pub type CompileError = sheet.CompileError
