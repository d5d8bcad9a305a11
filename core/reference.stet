// Writes the reference text.

import unicode
import unicode/wrapping
import ./catalog { Catalog, Declaration }
import ./rules

const indent = "    "

// With its indent, a description fits a terminal of 80 columns.
const description_width = 76.0

// Has an entry for each setting, in the order that they were declared.
pub fn text(catalog: Catalog) -> Text {
  claim every declaration in catalog.declarations {
    every key: Text {
      if declaration.names.has(key) { result.contains(key) }
    }
  }

  catalog.declarations.map(entry).join("\n\n")
}

fn entry(declaration: Declaration) -> Text {
  claim every key: Text {
    if declaration.names.has(key) { result.contains(key) }
  }

  names = declaration.names
  var out = names.key
  if names.variable is some(variable) { out.add(", {variable}") }
  out.add(details(declaration))
  if not names.aliases.is_empty() { out.add("\n{indent}Deprecated: {names.aliases.join(", ")}") }
  out
}

// Returns the lines below the heading, each with a line break before it.
fn details(declaration: Declaration) -> Text {
  var lines = wrapping.at_spaces(declaration.description.trim(), description_width, columns)
  if declaration.description.is_blank() { lines.clear() }
  lines.push("Type: {declaration.expected}")
  lines.push(match declaration.if_absent {
    :required => "Required"
    :optional => "Optional"
    :default(value) => "Default: {declaration.show(value)}"
  })

  if declaration.is_secret { lines.push("Secret: its value is left out of reports") }
  lines.map(line => if line.is_empty() { "\n" } else { "\n{indent}{line}" }).join("")
}

fn columns(word: Str) -> F64 { F64(unicode.display_width(word)) }

// A secret's entry is the same whatever its default is.
pub proof fn ignores_secrets(declaration: Declaration, one: Text, other: Text) {
  require declaration.is_secret

  claim entry(Declaration { ..declaration, if_absent: :default(one) })
    == entry(Declaration { ..declaration, if_absent: :default(other) })
}

pub proof fn text_ignores_secrets(one: Catalog, other: Catalog) {
  require rules.all_look_alike(one.declarations, other.declarations)

  claim text(one) == text(other)

  prove every at, declaration in one.declarations {
    entry(declaration) == entry(other.declarations[at])
  }

  prove one.declarations.map(entry) == other.declarations.map(entry)
}
