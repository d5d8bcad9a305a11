# Gives a script the package's folder, and a scratch folder that's removed when the script ends.
package=$(pwd)
work=$(mktemp -d)
trap 'rm -r "$work"' EXIT

# new_project NAME FILE makes a scratch project whose FILE has the code on stdin, and moves into it.
new_project() {
  mkdir -p "$(dirname "$work/$1/$2")"
  cd "$work/$1"
  cp "$package/package.stet" .
  cat >"$2"
}

# Does the same, and adds this package as README.md says to.
new_importer() {
  new_project "$1" "$2"
  stet add "$package" acme/knobs
}
