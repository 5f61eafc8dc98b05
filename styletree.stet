// Compiles style rules into one packed tree, and resolves an element's appearance from its bytes.
//
//     sheet = Sheet.compile([Rule { selector: "nav > a", properties: [("color", "blue")] }])
//     var resolver = Resolver.new(sheet)
//     winners = resolver.resolve([Element { kind: "nav" }, Element { kind: "a", classes: "home" }])

pub module

import ./src/cascade
import ./src/element
import ./src/resolver
import ./src/sheet
import ./src/styles

pub type Rule = styles.Rule
pub type Sheet = sheet.Sheet
pub type CompileError = sheet.CompileError
pub type LoadError = sheet.LoadError
pub type Element = element.Element
pub type Resolver = resolver.Resolver
pub type Winner = cascade.Winner
