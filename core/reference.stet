// Writes the reference text.

import unicode
import unicode/wrapping
import ./catalog { Catalog, Declaration }
import ./listing { is_listed }
import ./naming { Names }
import ./rulebook { Rule }
import ./specs

const indent = "    "

// With its indent, a description fits a terminal of 80 columns.
const description_width = 76.0

// Has an entry for each setting, in the order that they were declared.
pub fn text(catalog: Catalog) -> Text {
  claim every declaration in catalog.declarations {
    every key: Text {
      if declaration.names.has(key) { is_listed(key, result) }
    }
  }

  rule_lines = rule_lines_by_position(catalog.rules)
  entries = List.filled_by(
    catalog.declarations.size,
    at => entry(catalog.declarations[at], rule_lines.get(at) else []),
  )
  proof listing.joining_keeps(entries, "\n\n")
  entries.join("\n\n")
}

// Returns the lines that end the entry of each setting that's in a rule.
fn rule_lines_by_position(rules: [Rule]) -> Map<Size, List<Text>> {
  var lines = Map<Size, List<Text>>()
  for rule in rules {
    line = rule_line(rule)
    for setting in rule.settings { lines.get_or_insert(setting.position, []).push(line) }
  }

  lines
}

// Only a check's sentence doesn't already name its settings.
fn rule_line(rule: Rule) -> Text {
  line = "{indent}Rule: {rule.sentence}"
  if rule.condition is :check(_) {
    "{line} ({rulebook.keys(rule.settings).join(", ")})"
  } else {
    line
  }
}

fn entry(declaration: Declaration, rule_lines: [Text]) -> Text {
  claim every key: Text {
    if declaration.names.has(key) { is_listed(key, result) }
  }

  names = declaration.names
  var lines = [heading(names), details(declaration)].list()
  if not names.aliases.is_empty() { lines.push(deprecated(names.aliases)) }
  lines.extend(rule_lines)
  proof listing.joining_keeps(lines, "\n")
  lines.join("\n")
}

fn heading(names: Names) -> Text {
  claim is_listed(names.key, result)
  claim if names.variable is some(variable) { is_listed(variable, result) }

  variable = names.variable else return names.key
  "{names.key}, {variable}"
}

fn deprecated(aliases: [Text]) -> Text {
  claim every alias in aliases { is_listed(alias, result) }

  prove every alias in aliases { is_listed(alias, alias) }
  proof listing.joining_keeps(aliases, ", ")
  proof listing.prepending_keeps(indent + "Deprecated: ", aliases.join(", "))
  "{indent}Deprecated: {aliases.join(", ")}"
}

// Returns the lines below the heading.
fn details(declaration: Declaration) -> Text {
  var lines = wrapping.at_spaces(declaration.description.trim(), description_width, columns)
  if declaration.description.is_blank() { lines.clear() }
  lines.push("Type: {declaration.expected}")
  lines.push(match declaration.if_absent {
    :required => "Required"
    :optional => "Optional"
    :default(value) => "Default: {declaration.show(value)}"
    :same_as(other) => "Default: same as {other.key}"
  })

  if declaration.is_secret { lines.push("Secret: its value is left out of reports") }
  lines.map(line => if line.is_empty() { "" } else { "{indent}{line}" }).join("\n")
}

fn columns(word: Str) -> F64 { F64(unicode.display_width(word)) }

// The reference is the same whatever the secrets' defaults are. Nothing calls this, since it's a
// promise in its own right: `reference_keeps_secrets` covers only the setting that's declared last.
pub proof fn text_ignores_secrets(one: Catalog, other: Catalog) {
  require specs.all_look_alike(one.declarations, other.declarations)
  require identical(one.rules, other.rules)

  claim text(one) == text(other)

  rule_lines = rule_lines_by_position(one.rules)
  prove every at, declaration in one.declarations {
    entry(declaration, rule_lines.get(at) else [])
      == entry(other.declarations[at], rule_lines.get(at) else [])
  }
}
